"""Makes up English-like words and their pronunciations."""
import random


def parts(text):
    """Turns "sh:SH x:K,S" into [("sh", ["SH"]), ("x", ["K", "S"])]."""
    pairs = (part.split(":") for part in text.split())
    return [(letters, sounds.split(",") if sounds else []) for letters, sounds in pairs]


ONSETS = parts("""t:T r:R s:S l:L m:M d:D c:K b:B p:P n:N f:F g:G h:HH v:V w:W st:S,T ch:CH sh:SH
    tr:T,R th:TH br:B,R pl:P,L gr:G,R j:JH qu:K,W ph:F z:Z kn:N wr:R str:S,T,R""")
CODAS = parts("n:N t:T l:L s:S r:R d:D m:M ck:K ng:NG ll:L nt:N,T ss:S x:K,S tch:CH mb:M")
VOWELS = parts("a:AE e:EH i:IH o:AA u:AH ee:IY oo:UW ai:EY ou:AW igh:AY oy:OY")
SUFFIXES = parts("s:Z ing:IH0,NG ed:D er:ER0 's:Z ly:L,IY0 ness:N,AH0,S tion:SH,AH0,N")
LONG = {"a": "EY", "e": "IY", "i": "AY", "o": "OW", "u": "UW"}

rng = random.Random(1)


def pick(choices):
    return choices[int(len(choices) * rng.random() ** 2)]


def make_stem():
    """The first syllable is stressed, an open one is long, and a vowel in twelve is irregular."""
    spelling, sounds = "", []
    for index in range(pick([2, 3, 1])):
        onset, vowel = pick(ONSETS), pick(VOWELS)
        coda = pick(CODAS) if rng.random() < 0.5 else ("", [])
        if onset[0] == "c" and vowel[0][0] in "ei":
            onset = ("c", ["S"])
        nucleus = vowel[1][0] if coda[0] else LONG.get(vowel[0], vowel[1][0])
        if rng.random() < 1 / 12:
            nucleus = pick(VOWELS)[1][0]
        spelling += onset[0] + vowel[0] + coda[0]
        sounds += onset[1] + [nucleus + ("0" if index else "1")] + coda[1]
    return spelling, sounds


def make_words(count):
    words = {}
    while len(words) < count:
        stem, sounds = make_stem()
        variants = [sounds]
        if rng.random() < 0.06:
            variants.append(["AH0" if sound.endswith("0") else sound for sound in sounds])
        for letters, ending in [("", [])] + [each for each in SUFFIXES if rng.random() < 0.15]:
            words.setdefault(stem + letters, [" ".join(variant + ending) for variant in variants])
    return sorted(words.items(), key=lambda _: rng.random())[:count]
