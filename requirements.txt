# files: stitchcount
