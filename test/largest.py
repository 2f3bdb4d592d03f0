#!/usr/bin/env python3
"""Runs the largest documents through the built server, and kills it once.

Two arguments set the numbers of passages and of words to compare, as slow/most_passages.sh does.
"""
import random
import re
import sys
import urllib.parse

from service import add_document, call, invite, kill_and_restart, run, timed

MAX_TEXT_BYTES = 1_000_000
PASSAGES = int(sys.argv[1]) if len(sys.argv) > 1 else 40
COMPARED_WORDS = int(sys.argv[2]) if len(sys.argv) > 2 else 150_000
random.seed(1)


def shared_document(title, text, *quotes):
    """Adds a document with each quote withheld from Sam. Returns its path and his link."""
    path = add_document(title, text)
    link = invite(path)
    for quote in quotes:
        call("POST", f"{path}/passages", {"name": "Secret", "at": {"quote": quote}})
    return path, link


def correct(label, path, based_on, text):
    return timed(label, "PUT", f"{path}/text", {"based_on": based_on, "text": text})


def preview(path):
    return timed("preview that", "GET", f"{path}/readers/Sam/preview")


def count_changes(label, path, since):
    return int(timed(label, "GET", f"{path}/changes?since={since}").split()[0].replace(",", ""))


def go_back(path, version, based_on):
    return timed(f"go back to {version}", "POST", f"{path}/versions/{version}/restore", {"based_on": based_on})


def word(letters, size):
    return "".join(random.choices(letters, k=size))


# Only secret words have a Q, so any Q in what a reader gets is a leak.
VOCABULARY = [word("etaoinshrdlumwfgyp", random.randint(2, 9)) for _ in range(5_000)]
WEIGHTS = [1 / rank for rank in range(1, len(VOCABULARY) + 1)]


def prose(count):
    return " ".join(random.choices(VOCABULARY, WEIGHTS, k=count))


def secret(count):
    return " ".join("Q" + word("abcdefgjkmnopuvwxz", 8) for _ in range(count))


def filled(paragraphs):
    """The paragraphs among enough others to come to the limit, less room for corrections."""
    while sum(len(paragraph) + 2 for paragraph in paragraphs) < MAX_TEXT_BYTES - 1_000:
        paragraphs.append(prose(60) + ".")
    random.shuffle(paragraphs)
    return "\n\n".join(paragraphs)


def respelled(text):
    """Changes the last letter of about one long word in ten."""
    def respell(old):
        is_changed = len(old) > 5 and old.isalpha() and random.random() < 0.1
        return old[:-1] + "v" if is_changed else old
    return " ".join(map(respell, text.split(" ")))


def add_bundle():
    """Adds the largest document, with each passage in it twice. Returns its path, Sam's link and its text."""
    secrets = [secret(2 if number % 2 else 20) for number in range(PASSAGES)]
    paragraphs = [f"{prose(20)} {wording} {prose(20)}." for wording in secrets * 2]
    text = filled(paragraphs).ljust(MAX_TEXT_BYTES)
    path, link = shared_document("Bundle", text, *secrets)
    passages = timed("the passages", "GET", f"{path}/passages")["passages"]
    assert [len(passage["places"]) for passage in passages] == [2] * PASSAGES

    shown = timed("read", "GET", link)
    assert "Q" not in shown and shown.count("[Gap ") == 2 * PASSAGES
    return path, link, text


def label_half(path, link):
    for number in range(1, PASSAGES + 1, 2):
        call("PUT", f"{path}/passages/{number}/label", {"label": f"Item {number}".ljust(40, "é")})
    assert timed("read with labels", "GET", link).count("é is withheld.]") == PASSAGES
    assert timed("search", "GET", f"{link}/search?q={VOCABULARY[0]}")["count"] > 1_000


def correct_spellings(path, link, old_text):
    """Makes version 2, and returns its text."""
    text = respelled(old_text)
    assert correct("the lawyer's correction", path, 1, text)["doubts"] == 0 and "Q" not in call("GET", link)

    # One of a doubled word may be listed as added and the other as removed, so only the words are compared.
    count = count_changes("its changes", path, 1)
    listed = "".join(call("GET", f"{path}/changes?since=1&from={start}") for start in range(1, count + 1, 200))
    new_words = [new for old, new in zip(old_text.split(), text.split()) if old != new]
    assert " ".join(re.findall('(?:became|Added) "(.*)"', listed)).split() == new_words
    return text


def capitalize_in_draft(path, link, text):
    """Makes version 3, and returns what Sam sent."""
    lower, upper = f" {VOCABULARY[0]} ", f" {VOCABULARY[0].upper()} "
    draft = call("GET", f"{link}/draft")
    draft["text"] = draft["text"].replace(lower, upper)
    timed("an assistant's correction", "PUT", f"{link}/draft", draft)
    assert call("GET", path)["text"] == text.replace(lower, upper)
    return draft["text"]


def reshuffle(path, link, text):
    """Makes version 4. Every paragraph is moved and respelled, which is the most that can be in doubt."""
    shuffled = respelled(text).rstrip().split("\n\n")
    random.shuffle(shuffled)
    correct("a reshuffle", path, 3, "\n\n".join(shuffled))
    assert "Q" not in timed("read", "GET", link)
    print(timed("the doubts", "GET", f"{path}/doubts").splitlines()[0])
    timed("the passages", "GET", f"{path}/passages")
    timed("a review", "POST", f"{path}/reviews", {"version": 4, "doubts": [1], "decision": "release"})
    count_changes("the reshuffle's changes", path, 3)


def the_life_of_a_bundle():
    """One document is marked, labeled, corrected, reshuffled and restored, with a kill partway."""
    path, link, text = add_bundle()
    label_half(path, link)
    text = correct_spellings(path, link, text)
    sent = capitalize_in_draft(path, link, text)
    kill_and_restart()
    assert call("GET", link) == sent

    reshuffle(path, link, text)
    assert go_back(path, 3, 4)["doubts"] == 0 and call("GET", link) == sent


def nothing_but_repeats():
    """This has the most places and doubts for one passage."""
    text = "Maria Marta\n\n" * (MAX_TEXT_BYTES // 13)
    path, _ = shared_document("Echo", text)
    timed("mark every word", "POST", f"{path}/passages", {"name": "Name", "at": {"quote": "Maria"}})
    correct("correct that", path, 1, text.replace("Marta", "Marla"))
    assert "Mar" not in preview(path)
    assert go_back(path, 1, 2)["doubts"] == text.count("Marta")


def every_header_dropped():
    """Every header is in doubt. They're all dropped, and then come back in another spelling."""
    pages = [f"{prose(4)} {number}." for number in range(MAX_TEXT_BYTES // 50)]
    text = "Qmaria Qlopez.\n\n" + "\n\nMs Qlopez\n\n".join(pages)
    path, _ = shared_document("Pages", text, "Qmaria Qlopez")
    assert correct("drop each header", path, 1, text.replace("Ms Qlopez\n\n", ""))["doubts"] == len(pages) - 1
    assert len(preview(path).split("\n\n")) == len(pages) + 1
    correct("put them back", path, 2, text.replace("Ms Qlopez", "Ms Qu"))
    assert "Q" not in preview(path)


def nothing_but_parts_of_an_address():
    """This is one paragraph of the address, parts of it, and the address run on."""
    unit = "9 Elm Road so Elm Road so x9ElmRoadx so "
    text = unit * (MAX_TEXT_BYTES // (len(unit) + 3))
    path, _ = shared_document("Parts", text)
    address = {"name": "Home", "kind": "address", "at": {"quote": "9 Elm Road"}}
    assert timed("mark an address", "POST", f"{path}/passages", address)["doubts"] == 2 * text.count(unit)

    # In so regular a text, many additions can also be read as one long one, which is one doubt.
    assert correct("add beside each", path, 1, text.replace("9 Elm", "B. 9 Elm"))["doubts"] > 2 * text.count(unit)
    assert "Elm" not in preview(path)


def a_like_line_for_every_place():
    """Each place has nearest words of its own, and a new result comes between them. Then it's all one paragraph."""
    numbers = range(MAX_TEXT_BYTES // 51)
    for separator in ["\n\n", "\n"]:
        text = separator.join(f"the test gave Qno in {number}" for number in numbers)
        path, link = shared_document("Results", text, "Qno")
        text = separator.join(f"flu gave Qno in {number}{separator}the test gave Q in {number}" for number in numbers)
        correct("add a like line for each", path, 1, text)
        assert "Q" not in call("GET", link)


def a_typo_in_every_paragraph():
    """They're corrected along with a name, which is placed and then isn't."""
    entries = "".join(f"\n\nEntry {number}. The paticnt slept well." for number in range(MAX_TEXT_BYTES // 38))
    rest = entries.replace("paticnt", "patient")
    for name, doubts in [("Qmaria Qlopez", 0), ("Qu", 1)]:
        path, link = shared_document("Typos", "Qmaria Qlopcz" + entries, "Qmaria Qlopcz")
        assert correct("correct every typo", path, 1, name + rest)["doubts"] == doubts
        shown = call("GET", link)
        assert "Q" not in shown and shown.endswith(rest)


def the_most_paragraphs():
    """Their draft is saved, however its time is split between work and saving."""
    path, link = shared_document("Roll", "Lee\n\n" * (MAX_TEXT_BYTES // 5 - 1))
    for count in range(1, 4):
        call("POST", f"{path}/passages", {"name": "Name", "at": {"quote": "Lee"}})
        for _ in range(3):
            draft = call("GET", f"{link}/draft")
            timed(f"a draft with {count} marked", "PUT", f"{link}/draft", draft)
    go_back(path, 1, 10)
    assert "Lee" not in call("GET", link)


def the_most_gaps():
    """Each has the label that takes the most bytes."""
    count, label = MAX_TEXT_BYTES // 2, "\U00010400" * 40
    path, link = shared_document("Labels", "a " * count)
    timed("mark with a label", "POST", f"{path}/passages", {"name": "Letter", "label": "B", "at": {"quote": "a"}})
    timed("replace it", "PUT", f"{path}/passages/1/label", {"label": label})
    shown = timed("read that", "GET", link)
    assert shown.count(label) == count and timed("fetch that draft", "GET", f"{link}/draft")["text"] == shown
    assert preview(path) == shown
    assert timed("search that", "GET", f"{link}/search?q={urllib.parse.quote(label)}")["count"] == 0
    assert "label" not in timed("remove it", "DELETE", f"{path}/passages/1/label")


def signs_on_every_word():
    """Every word is a place, and gets a sign at each end."""
    count = MAX_TEXT_BYTES // 7
    path, link = shared_document("Signs", "HIV, " * count)
    call("POST", f"{path}/passages", {"name": "Status", "at": {"quote": "HIV"}, "version": 1})
    shown = call("GET", link)
    assert correct("add signs to each", path, 1, "<HIV+, " * count)["doubts"] == 0
    assert call("GET", link) == shown


def the_longest_draft():
    """She can send back the longest text that a draft can leave, in JSON's longest spelling."""
    hidden = "Q" * 9_999
    path, link = shared_document("Long", hidden, hidden)
    draft = call("GET", f"{link}/draft")
    draft["text"] += ("[Gap " * 1_000).ljust(MAX_TEXT_BYTES, "\x01")
    timed("the longest draft", "PUT", f"{link}/draft", draft)
    text = call("GET", path)["text"]
    assert len(text) == MAX_TEXT_BYTES + len(hidden)
    correct("send that back", path, 2, text)

    # She can go back to it too, once it's longer than a correction could be.
    correct("shorten it", path, 3, hidden)
    go_back(path, 2, 4)
    assert call("GET", path)["text"] == timed("read that version", "GET", f"{path}?version=2")["text"] == text


def the_most_versions():
    """These are 20 of hers, the oldest, and one by each of 100 assistants."""
    text = "Text".ljust(MAX_TEXT_BYTES)
    path = add_document("Versions", text)
    links = [invite(path, f"A{number}") for number in range(100)]
    draft = call("GET", f"{links[0]}/draft")
    for link in links:
        call("PUT", f"{link}/draft", draft)
    for version in range(101, 122):
        call("PUT", f"{path}/text", {"based_on": version, "text": text})
    assert len(timed("the most versions", "GET", f"{path}/versions")["versions"]) == 121
    timed("delete them", "DELETE", path)


def changes_with_no_rare_word():
    """The text gets small edits on both sides of a long cut, and is then rewritten."""
    letters = [random.choice("abcdefghijklm" if at % 2 else "nopqrstuvwxyz") for at in range(COMPARED_WORDS)]
    path = add_document("Letters", " ".join(letters))
    edited = [letter if at % 50 else "X" for at, letter in enumerate(letters) if not 40_025 <= at < 60_025]
    correct("edit around a long cut", path, 1, " ".join(edited))
    count = count_changes("changes around a long cut", path, 1)
    listed = call("GET", f"{path}/changes?since=1&from={count - 199}")
    assert re.findall('"(.)" became "X"', listed) == letters[::50][-200:]

    random.shuffle(letters)
    correct("shuffle every word", path, 2, " ".join(letters))
    count_changes("changes to every word", path, 1)


def nothing_but_guesses():
    """The largest draft is saved whether its one word is a wrong guess or a right one."""
    names = [f"{first} Lee" for first in ["Ann", "Bob", "Eva", "Ian", "Max", "Ted", "Una", "Zoe"]]
    for guess in ["Kim", "Lee"]:
        _, link = shared_document("Guess", ", ".join(names), *names)
        draft = call("GET", f"{link}/draft")
        draft["text"] += "\n\n" + f"{guess} " * (MAX_TEXT_BYTES // 4 - 100)
        timed(f"a draft of guesses, {guess}", "PUT", f"{link}/draft", draft)
        assert call("GET", link) == draft["text"]


run(
    the_life_of_a_bundle,
    nothing_but_repeats,
    every_header_dropped,
    nothing_but_parts_of_an_address,
    a_like_line_for_every_place,
    a_typo_in_every_paragraph,
    the_most_paragraphs,
    the_most_gaps,
    signs_on_every_word,
    the_longest_draft,
    the_most_versions,
    changes_with_no_rare_word,
    nothing_but_guesses,
)
