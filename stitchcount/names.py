"""Says what a name may be made of, and when two names are the same.

Neither capitals nor the way that accents are stored matter. But sizes fold their capitals, where holders and
markers only lower them, and the answers differ: "İç" and "iç" are two sizes and one holder, and "SS" and "ß"
are one size and two holders.
"""
import re
import unicodedata


def size_form(text):
    """Returns a regular expression for a size's name in this text."""
    return rf"(?:[^\W_]|-)(?:[^\W_]|[{_marks_in(text)}-])*"


def holder_or_marker_form(text):
    """Returns a regular expression for a holder's or marker's name in this text, as a group."""
    return rf"(\w[\w{_marks_in(text)}-]*)"


def size_key(name):
    """Two sizes have the same name if they have the same key."""
    # This is Unicode's "canonical caseless match". The accents are put in order first, since folding turns one
    # Greek accent into a letter, and again afterward, since folded text needn't still be decomposed.
    folded = _decomposed(name).casefold()
    return _decomposed(folded)


def holder_or_marker_key(lowered):
    """Two holders, or two markers, have the same name if their lower-case names have the same key."""
    # Lowering a Turkish İ leaves its dot on the i as an accent, which someone who types an i doesn't add.
    return _decomposed(lowered).replace("i\N{COMBINING DOT ABOVE}", "i")


class Spellings:
    """Gives each of a pattern's holders and markers one spelling, so that the checkers can compare them as text."""

    def __init__(self):
        self.by_key = {}

    def of(self, lowered):
        """Returns the first spelling of a lower-case name."""
        key = holder_or_marker_key(lowered)
        if key not in self.by_key:
            self.by_key[key] = _with_accents_joined(lowered)
        return self.by_key[key]


def _with_accents_joined(name):
    # Normalizing the whole name would also swap some letters that have no accent for others.
    return re.sub(r"\w[^\w-]+", lambda accented: unicodedata.normalize("NFC", accented[0]), name)


def _decomposed(name):
    return unicodedata.normalize("NFD", name)


def _marks_in(text):
    """Returns the accents and vowel signs in a text, since re has no class for them and doesn't count them as letters."""
    return "" if text.isascii() else "".join(sorted({char for char in text if unicodedata.category(char)[0] == "M"}))
