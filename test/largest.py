#!/usr/bin/env python3
"""Runs the largest document through the built server, and kills it once.

Two arguments set the numbers of passages and of words to compare, as slow/most_passages.sh does.
"""
import random
import re
import sys
import urllib.parse

from service import call, invite, run, sign_up, start, timed

MAX_TEXT_BYTES = 1_000_000
PASSAGES = int(sys.argv[1]) if len(sys.argv) > 1 else 40
COMPARED_WORDS = int(sys.argv[2]) if len(sys.argv) > 2 else 150_000
random.seed(1)


def count_changes(label, path, since):
    return int(timed(label, "GET", f"{path}/changes?since={since}").split()[0].replace(",", ""))


def go_back(path, version, based_on):
    return timed(f"go back to {version}", "POST", f"{path}/versions/{version}/restore", {"based_on": based_on})


def word(letters, size):
    return "".join(random.choices(letters, k=size))


# Only secret words have a Q, so any Q in what a reader gets is a leak.
VOCABULARY = [word("etaoinshrdlumwfgyp", random.randint(2, 9)) for _ in range(5_000)]
WEIGHTS = [1 / rank for rank in range(1, len(VOCABULARY) + 1)]


def prose(count):
    return " ".join(random.choices(VOCABULARY, WEIGHTS, k=count))


def secret(count):
    return " ".join("Q" + word("abcdefgjkmnopuvwxz", 8) for _ in range(count))


def filled(paragraphs):
    """The paragraphs among enough others to come to the limit, less room for corrections."""
    while sum(len(paragraph) + 2 for paragraph in paragraphs) < MAX_TEXT_BYTES - 1_000:
        paragraphs.append(prose(60) + ".")
    random.shuffle(paragraphs)
    return "\n\n".join(paragraphs)


def respelled(text):
    """Changes the last letter of about one long word in ten."""
    def respell(old):
        is_changed = len(old) > 5 and old.isalpha() and random.random() < 0.1
        return old[:-1] + "v" if is_changed else old
    return " ".join(map(respell, text.split(" ")))


def check(server):
    sign_up()
    secrets = [secret(2 if number % 2 else 20) for number in range(PASSAGES)]
    paragraphs = [f"{prose(20)} {wording} {prose(20)}." for wording in secrets * 2]
    text = filled(paragraphs).ljust(MAX_TEXT_BYTES)
    path = "/documents/" + timed("add", "POST", "/documents", {"title": "Bundle", "text": text})["id"]

    link = invite(path)
    for number, wording in enumerate(secrets):
        marked = call("POST", f"{path}/passages", {"name": f"P{number}", "at": {"quote": wording}})
        assert len(marked["places"]) == 2

    shown = timed("read", "GET", link)
    assert "Q" not in shown and shown.count("[Gap ") == 2 * PASSAGES

    # Half of the passages are labeled, and stay so through the corrections below.
    for number in range(1, PASSAGES + 1, 2):
        call("PUT", f"{path}/passages/{number}/label", {"label": f"Item {number}".ljust(40, "é")})
    assert timed("read with labels", "GET", link).count("é is withheld.]") == PASSAGES
    assert timed("search", "GET", f"{link}/search?q={VOCABULARY[0]}")["count"] > 1_000

    first_text, text = text, respelled(text)
    corrected = timed("the lawyer's correction", "PUT", f"{path}/text", {"based_on": 1, "text": text})
    assert corrected["doubts"] == 0 and "Q" not in call("GET", link)

    # One of a doubled word may be listed as added and the other as removed, so only the words are compared.
    count = count_changes("its changes", path, 1)
    listed = "".join(call("GET", f"{path}/changes?since=1&from={start}") for start in range(1, count + 1, 200))
    new_words = [new for old, new in zip(first_text.split(), text.split()) if old != new]
    assert " ".join(re.findall('(?:became|Added) "(.*)"', listed)).split() == new_words

    draft = call("GET", f"{link}/draft")
    draft["text"] = draft["text"].replace(f" {VOCABULARY[0]} ", f" {VOCABULARY[0].upper()} ")
    timed("an assistant's correction", "PUT", f"{link}/draft", draft)
    assert call("GET", path)["text"] == text.replace(f" {VOCABULARY[0]} ", f" {VOCABULARY[0].upper()} ")

    server[0].kill()
    server[0].wait()
    server[0] = start()
    assert call("GET", link) == draft["text"]

    # Every paragraph is moved and respelled, which is the most that can be in doubt.
    shuffled = respelled(text).rstrip().split("\n\n")
    random.shuffle(shuffled)
    timed("a reshuffle", "PUT", f"{path}/text", {"based_on": 3, "text": "\n\n".join(shuffled)})
    assert "Q" not in timed("read", "GET", link)
    print(timed("the doubts", "GET", f"{path}/doubts").splitlines()[0])
    timed("the passages", "GET", f"{path}/passages")
    timed("a review", "POST", f"{path}/reviews", {"version": 4, "doubts": [1], "decision": "release"})
    count_changes("the reshuffle's changes", path, 3)
    assert go_back(path, 3, 4)["doubts"] == 0 and call("GET", link) == draft["text"]

    # A text that is nothing but repeats has the most places and doubts for one passage.
    text = "Maria Marta\n\n" * (MAX_TEXT_BYTES // 13)
    path = "/documents/" + call("POST", "/documents", {"title": "Echo", "text": text})["id"]
    call("POST", f"{path}/readers", {"name": "Sam", "role": "assistant"})
    timed("mark every word", "POST", f"{path}/passages", {"name": "Name", "at": {"quote": "Maria"}})
    timed("correct that", "PUT", f"{path}/text", {"based_on": 1, "text": text.replace("Marta", "Marla")})
    assert "Mar" not in timed("preview that", "GET", f"{path}/readers/Sam/preview")
    assert go_back(path, 1, 2)["doubts"] == text.count("Marta")

    # Every header is in doubt. They're all dropped, and then come back in another spelling.
    pages = [f"{prose(4)} {number}." for number in range(MAX_TEXT_BYTES // 50)]
    text = "Qmaria Qlopez.\n\n" + "\n\nMs Qlopez\n\n".join(pages)
    path = "/documents/" + call("POST", "/documents", {"title": "Pages", "text": text})["id"]
    call("POST", f"{path}/readers", {"name": "Sam", "role": "assistant"})
    call("POST", f"{path}/passages", {"name": "Name", "at": {"quote": "Qmaria Qlopez"}})
    stripped = {"based_on": 1, "text": text.replace("Ms Qlopez\n\n", "")}
    assert timed("drop each header", "PUT", f"{path}/text", stripped)["doubts"] == len(pages) - 1
    shown = timed("preview that", "GET", f"{path}/readers/Sam/preview")
    assert len(shown.split("\n\n")) == len(pages) + 1
    timed("put them back", "PUT", f"{path}/text", {"based_on": 2, "text": text.replace("Ms Qlopez", "Ms Qu")})
    assert "Q" not in timed("preview that", "GET", f"{path}/readers/Sam/preview")

    # This is one paragraph that is nothing but parts of an address, and the address run on.
    unit = "9 Elm Road so Elm Road so x9ElmRoadx so "
    text = unit * (MAX_TEXT_BYTES // (len(unit) + 3))
    path = "/documents/" + call("POST", "/documents", {"title": "Parts", "text": text})["id"]
    call("POST", f"{path}/readers", {"name": "Sam", "role": "assistant"})
    address = {"name": "Home", "kind": "address", "at": {"quote": "9 Elm Road"}}
    assert timed("mark an address", "POST", f"{path}/passages", address)["doubts"] == 2 * text.count(unit)

    # In so regular a text, many additions can also be read as one long one, which is one doubt.
    added = {"based_on": 1, "text": text.replace("9 Elm", "B. 9 Elm")}
    assert timed("add beside each", "PUT", f"{path}/text", added)["doubts"] > 2 * text.count(unit)
    assert "Elm" not in timed("preview that", "GET", f"{path}/readers/Sam/preview")

    # Each place has nearest words of its own, and a new result comes between them. Then it's all one paragraph.
    for separator in ["\n\n", "\n"]:
        numbers = range(MAX_TEXT_BYTES // 51)
        text = separator.join(f"the test gave Qno in {number}" for number in numbers)
        path = "/documents/" + call("POST", "/documents", {"title": "Results", "text": text})["id"]
        link = invite(path)
        call("POST", f"{path}/passages", {"name": "Result", "at": {"quote": "Qno"}})
        text = separator.join(f"flu gave Qno in {number}{separator}the test gave Q in {number}" for number in numbers)
        timed("add a like line for each", "PUT", f"{path}/text", {"based_on": 1, "text": text})
        assert "Q" not in call("GET", link)

    # Every paragraph has a typo. They're corrected along with a name, which is placed and then isn't.
    entries = "".join(f"\n\nEntry {number}. The paticnt slept well." for number in range(MAX_TEXT_BYTES // 38))
    for name, doubts in [("Qmaria Qlopez", 0), ("Qu", 1)]:
        path = "/documents/" + call("POST", "/documents", {"title": "Typos", "text": "Qmaria Qlopcz" + entries})["id"]
        link = invite(path)
        call("POST", f"{path}/passages", {"name": "Name", "at": {"quote": "Qmaria Qlopcz"}})
        rest = entries.replace("paticnt", "patient")
        assert timed("correct every typo", "PUT", f"{path}/text", {"based_on": 1, "text": name + rest})["doubts"] == doubts
        shown = call("GET", link)
        assert "Q" not in shown and shown.endswith(rest)

    # A draft of the most paragraphs is saved, however its time is split between work and saving.
    text = "Lee\n\n" * (MAX_TEXT_BYTES // 5 - 1)
    path = "/documents/" + call("POST", "/documents", {"title": "Roll", "text": text})["id"]
    link = invite(path)
    for count in range(1, 4):
        call("POST", f"{path}/passages", {"name": "Name", "at": {"quote": "Lee"}})
        for _ in range(3):
            draft = call("GET", f"{link}/draft")
            timed(f"a draft with {count} marked", "PUT", f"{link}/draft", draft)
    go_back(path, 1, 10)
    assert "Lee" not in call("GET", link)

    # This has the most gaps, and each has the label that takes the most bytes.
    count, label = MAX_TEXT_BYTES // 2, "\U00010400" * 40
    path = "/documents/" + call("POST", "/documents", {"title": "Labels", "text": "a " * count})["id"]
    link = invite(path)
    timed("mark with a label", "POST", f"{path}/passages", {"name": "Letter", "label": "B", "at": {"quote": "a"}})
    timed("replace it", "PUT", f"{path}/passages/1/label", {"label": label})
    shown = timed("read that", "GET", link)
    assert shown.count(label) == count and timed("fetch that draft", "GET", f"{link}/draft")["text"] == shown
    assert timed("preview that", "GET", f"{path}/readers/Sam/preview") == shown
    assert timed("search that", "GET", f"{link}/search?q={urllib.parse.quote(label)}")["count"] == 0
    assert "label" not in timed("remove it", "DELETE", f"{path}/passages/1/label")

    # Every word is a place, and gets a sign at each end.
    count = MAX_TEXT_BYTES // 7
    path = "/documents/" + call("POST", "/documents", {"title": "Signs", "text": "HIV, " * count})["id"]
    link = invite(path)
    call("POST", f"{path}/passages", {"name": "Status", "at": {"quote": "HIV"}, "version": 1})
    shown = call("GET", link)
    assert timed("add signs to each", "PUT", f"{path}/text", {"based_on": 1, "text": "<HIV+, " * count})["doubts"] == 0
    assert call("GET", link) == shown

    # She can send back the longest text that a draft can leave, in JSON's longest spelling.
    hidden = "Q" * 9_999
    path = "/documents/" + call("POST", "/documents", {"title": "Long", "text": hidden})["id"]
    link = invite(path)
    call("POST", f"{path}/passages", {"name": "Word", "at": {"quote": hidden}})
    draft = call("GET", f"{link}/draft")
    draft["text"] += ("[Gap " * 1_000).ljust(MAX_TEXT_BYTES, "\x01")
    timed("the longest draft", "PUT", f"{link}/draft", draft)
    text = call("GET", path)["text"]
    assert len(text) == MAX_TEXT_BYTES + len(hidden)
    timed("send that back", "PUT", f"{path}/text", {"based_on": 2, "text": text})

    # She can go back to it too, once it's longer than a correction could be.
    call("PUT", f"{path}/text", {"based_on": 3, "text": hidden})
    go_back(path, 2, 4)
    assert call("GET", path)["text"] == timed("read that version", "GET", f"{path}?version=2")["text"] == text

    # This has the most versions that are kept: 20 of hers, the oldest, and one by each of 100 assistants.
    text = "Text".ljust(MAX_TEXT_BYTES)
    path = "/documents/" + call("POST", "/documents", {"title": "Versions", "text": text})["id"]
    links = [invite(path, f"A{number}") for number in range(100)]
    draft = call("GET", f"{links[0]}/draft")
    for link in links:
        call("PUT", f"{link}/draft", draft)
    for version in range(101, 122):
        call("PUT", f"{path}/text", {"based_on": version, "text": text})
    assert len(timed("the most versions", "GET", f"{path}/versions")["versions"]) == 121
    timed("delete them", "DELETE", path)

    # No word of this is rare. It gets small edits on both sides of a long cut, and is then rewritten.
    letters = [random.choice("abcdefghijklm" if at % 2 else "nopqrstuvwxyz") for at in range(COMPARED_WORDS)]
    path = "/documents/" + call("POST", "/documents", {"title": "Letters", "text": " ".join(letters)})["id"]
    edited = [letter if at % 50 else "X" for at, letter in enumerate(letters) if not 40_025 <= at < 60_025]
    call("PUT", f"{path}/text", {"based_on": 1, "text": " ".join(edited)})
    count = count_changes("changes around a long cut", path, 1)
    listed = call("GET", f"{path}/changes?since=1&from={count - 199}")
    assert re.findall('"(.)" became "X"', listed) == letters[::50][-200:]
    random.shuffle(letters)
    call("PUT", f"{path}/text", {"based_on": 2, "text": " ".join(letters)})
    count_changes("changes to every word", path, 1)

    # The largest draft is saved whether its one word is a wrong guess or a right one.
    for guess in ["Kim", "Lee"]:
        names = [f"{first} Lee" for first in ["Ann", "Bob", "Eva", "Ian", "Max", "Ted", "Una", "Zoe"]]
        path = "/documents/" + call("POST", "/documents", {"title": "Guess", "text": ", ".join(names)})["id"]
        link = invite(path)
        for name in names:
            call("POST", f"{path}/passages", {"name": name, "at": {"quote": name}})
        draft = call("GET", f"{link}/draft")
        draft["text"] += "\n\n" + f"{guess} " * (MAX_TEXT_BYTES // 4 - 100)
        timed(f"a draft of guesses, {guess}", "PUT", f"{link}/draft", draft)
        assert call("GET", link) == draft["text"]


run(check)
