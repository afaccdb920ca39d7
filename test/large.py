#!/usr/bin/env python3
# Runs the built program, $PROGRAM, on the longest saying and a large word list, and reads its SVG
# back with a real XML parser.
import os
import random
import re
import subprocess
import unicodedata
import xml.etree.ElementTree as xml
from collections import Counter

SAYING = (
    "“Don’t fret, my dears,” said Grandma Zoë; “a stitch in time saves 9, salt & pepper mend most "
    "soups, and a well-baked pie <with cream> says more than any sermon—so wash your hands, and "
    "sit down!” Then she‘d tell us, as she did each year, that many hands make light work, that a "
    "watched pot won´t boil, that it isn`t wise to count your chickens before they hatch, and that "
    "there is a place for everything, and everything in its place. We all knew them by heart, and "
    "we said them with her, word by word."
)
assert len(SAYING) == 500


def group(svg, name, tag):
    return svg.findall(f".//{{*}}g[@id='{name}']/{{*}}{tag}")


def is_over(text, box):
    return 0 < int(text.get("x")) - int(box.get("x")) < int(box.get("width"))


def is_inside(text, box):
    return is_over(text, box) and 0 < int(text.get("y")) - int(box.get("y")) < int(box.get("height"))


def word_matches(grid):
    return list(re.finditer(r"[^\W\d]+(?:'[^\W\d]+)*", re.sub("[’‘´`]", "'", grid)))


# Returns the words that a reader gets for nothing. Each pool has its letters by their heights on
# the page.
def given_away_by(grid, pools):
    answer, width = SAYING.upper(), len(pools)
    heights = {height for pool in pools for height in pool}

    def lines_up(places):
        return len(places) >= 3 and any(
            all(pools[at % width].get(height) == answer[at] for at in places) for height in heights
        )

    found = []
    for match in word_matches(answer):
        letters = [at for at in range(*match.span()) if answer[at].isalpha()]
        empty = [at for at in letters if grid[at] == "_"]
        is_all_free = all(set(pools[at % width].values()) == {answer[at]} for at in empty)
        is_in_one_row = letters[0] // width == letters[-1] // width
        if is_all_free or (is_in_one_row and (lines_up(letters) or lines_up(empty))):
            found.append(match[0])

    return found


# Checks the picture, and returns its grid, with _ for each empty square, and the report.
def make(*options, shown_words=()):
    made = subprocess.run(
        [os.environ["PROGRAM"], *options], input=SAYING.encode(), capture_output=True
    )
    assert made.returncode == 0, made.stderr
    svg = xml.fromstring(made.stdout)

    assert " ".join(line.text for line in group(svg, "answer", "text")) == SAYING

    boxes = group(svg, "grid", "rect")
    labels = group(svg, "grid", "text")
    top_row = [box for box in boxes if box.get("y") == boxes[0].get("y")]
    assert len(SAYING) <= len(boxes) < len(SAYING) + len(top_row)

    missing = [[] for _ in top_row]
    grid = ""
    for at, (box, character) in enumerate(zip(boxes, SAYING.upper().ljust(len(boxes)))):
        printed = "".join(label.text for label in labels if is_inside(label, box))
        if character.isalpha() and printed == "":
            missing[at % len(top_row)].append(character)
            grid += "_"
        else:
            assert printed == character.strip(), (at, printed, character)
            grid += character
        assert (box.get("fill") == "white") == character.isalpha(), at

    pooled = sorted(group(svg, "pools", "text"), key=lambda letter: int(letter.get("y")))
    pools = [[letter for letter in pooled if is_over(letter, box)] for box in top_row]
    for pool, letters in zip(pools, missing):
        letters.sort(key=lambda letter: unicodedata.normalize("NFD", letter))
        assert [letter.text for letter in pool] == letters

    report = made.stderr.decode()
    named = " ".join(re.findall("This puzzle gives away: (.*)", report)).split()
    seen = given_away_by(grid, [{letter.get("y"): letter.text for letter in pool} for pool in pools])
    assert named == [word for word in seen if word not in shown_words], (named, seen)

    return grid, report


def letter_count(text):
    return sum(character.isalpha() for character in text)


# Made-up words from the commonest letters compete with a saying far more than real ones do.
def write_word_list(path, count):
    rng = random.Random(1)
    with open(path, "w") as file:
        for _ in range(count):
            print("".join(rng.choices("etaoinshrdlucmfwyp", k=rng.randint(2, 9))), file=file)


# The list might be given as the saying by mistake. Its last line break takes no square.
def check_list_is_refused_as_saying(word_list):
    with open(word_list) as file:
        refused = subprocess.run(
            [os.environ["PROGRAM"], "--words", word_list], stdin=file, capture_output=True
        )
    assert (refused.returncode, refused.stdout) == (1, b""), refused.stderr
    assert f"it has {os.path.getsize(word_list) - 1} squares" in refused.stderr.decode()


def check_starters(word_list):
    grid, report = make("--words", word_list)
    starters = letter_count(grid)
    assert starters > 0 and f"Starter letters: {starters}." in report


# The hints go in until none can.
def check_shown_words_and_hints(word_list):
    options = ["--words", word_list, "--show", "zoë, don't", "--hints", "999"]
    grid, report = make(*options, shown_words=["ZOË", "DON'T"])
    printed = [match[0] for match in word_matches(grid)]
    assert report.endswith(f"Filled in: {' '.join(printed)}\n")
    assert "ZOË" in printed and "DON'T" in printed
    starters = int(re.search(r"Starter letters: (\d+)", report)[1])
    hints = letter_count(grid) - letter_count("ZOË DON'T") - starters
    assert hints > 0 and f"Hints: {hints} of 999." in report


# A grid of four rows is quick to search, and has short pools, where a letter easily gives a word
# away.
def check_first_letters(word_list):
    plain, plain_report = make("--words", word_list, "--width", "125")
    grid, report = make("--words", word_list, "--width", "125", "--first-letters")

    # First letters only fill in empty first squares, and never the whole of a word such as A.
    matches = word_matches(grid)
    added = {at for at, square in enumerate(plain) if grid[at] != square}
    assert len(grid) == len(plain) and all(plain[at] == "_" for at in added)
    assert added and added <= {match.start() for match in matches if len(match[0]) > 1}

    # They can break up a word that lined up in the pools, so fewer may be given away.
    plain_first, plain_given_away, unlisted = plain_report.splitlines()
    first, given_away, *rest = report.splitlines()
    assert first == plain_first and given_away.startswith("This puzzle gives away: ")
    assert Counter(given_away.split()) <= Counter(plain_given_away.split())
    filled_in = " ".join(match[0] for match in matches)
    assert rest == [unlisted, f"First letters: {len(added)}.", f"Filled in: {filled_in}"]


def main():
    write_word_list("long_list", 300_000)
    check_list_is_refused_as_saying("long_list")
    check_starters("long_list")

    # A shorter list needs fewer starters, which leaves more room for hints.
    write_word_list("short_list", 3000)
    check_shown_words_and_hints("short_list")
    check_first_letters("short_list")


main()
