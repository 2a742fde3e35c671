#!/usr/bin/env python3
"""Runs the built program on generated books, and follows its files as a player would.

Each recording is a row of made-up milliseconds, so what a playlist plays can be compared with what
the narrator read. Nothing here comes from the program's code.
"""
import csv
import gc
import json
import os
import random
import string
import subprocess
from dataclasses import dataclass, replace
from functools import cache
from urllib.parse import unquote, urljoin, urlsplit

import daisy_player

AUDIO = "ljud #1 %41?"


@dataclass
class Sentence:
    id: str
    kind: str
    text: str
    pages: list
    take: tuple = None  # the latest approved one, as (recording, start, end)


def odd_name(rng):
    pieces = [*string.punctuation.replace("/", " ").replace("\\", ""), "%20", "ö"]
    return f"omtag/å{''.join(rng.choices(pieces, k=6))}.wav"


def generate(rng, size, chance_of_draft, is_untidy=False):
    """Writes the three inputs, and returns the book's sentences.

    An untidy log has more pauses, sentences read out of order, and unplayed takes that overlap others.
    """
    book, page = [], 0
    for number in range(size):
        kind = rng.choice(["h1", "h2", "h3"] + ["s"] * 8 + ["note"] * (3 if book else 0))
        pages = []
        while kind != "note" and rng.random() < 0.2:
            page += 1
            pages.append(str(page))
        book.append(Sentence(f"m{number}", kind, f'Här är "{number}"; <&> \\ slut.', pages))

    lengths, log = {"dag 1.wav": 0, odd_name(rng): 0}, []
    order, gaps = range(size), [0, 0, 0, 1, 700]
    if is_untidy:
        order, gaps = sorted(order, key=lambda at: at + rng.uniform(0, 2)), [*range(12), 700]
    for sentence in (book[at] for at in order):
        statuses = rng.choices(["approved", "pending", "rejected"], k=rng.choice([0, 0, 0, 1, 3]))
        if rng.random() >= chance_of_draft:
            statuses.insert(rng.randint(0, len(statuses)), "approved")
        for number, status in enumerate(statuses, 8):
            [recording] = rng.choices(list(lengths), [5, 1])
            start = lengths[recording] + rng.choice(gaps)
            end = lengths[recording] = start + rng.randint(1, 9)
            log.append([sentence.id, number, recording, start, end, status])
            if status == "approved":
                sentence.take = (recording, start, end)
        if is_untidy and sentence.take and rng.random() < 0.2:
            end = rng.randint(max(1, lengths[recording] - 30), lengths[recording])
            status = rng.choice(["approved", "pending", "rejected"])
            log.append([sentence.id, 1, recording, max(0, end - rng.randint(1, 40)), end, status])
    rng.shuffle(log)

    write_book({"title": "Prov"}, book)
    write_csv("recordings.csv", "recording,length_ms", lengths.items())
    write_csv("log.csv", "sentence,take,recording,start_ms,end_ms,status", log)
    return book


def odd_text(rng):
    pieces = [*string.punctuation, "]]>", "&amp;", "<!--", " ", "\t", "ö", "\x86", "\ufffe", "\uffff", "😀"]
    return f"å{''.join(rng.choices(pieces, k=4))}z"


def fit_for_daisy(rng, book):
    """Rewrites the book with headings that DAISY allows and odder text, and returns its catalog."""
    keys = ["title", "identifier", "language", "publisher"] + rng.choice([[], ["author"]])
    catalog = {key: odd_text(rng) for key in keys} | {"date": "2024-02-29"}
    level = 0
    for sentence in book:
        if sentence.kind[0] == "h" or level == 0:
            level = min(rng.choice([level + 1, rng.randint(1, level + 1)]), 6)
            sentence.kind = f"h{level}"
        if sentence.take:
            sentence.text = odd_text(rng)
        sentence.pages = [
            rng.choice([page, page, page + "0" * 20, f"0{page}", "0", "xiv", "MC", odd_text(rng)])
            for page in sentence.pages
        ]

    write_book(catalog, book)
    return catalog


def write_book(catalog, book):
    lines = [f"{key} {value}" for key, value in catalog.items()]
    for sentence in book:
        lines += [f"page {page}" for page in sentence.pages]
        lines.append(f"{sentence.kind} {sentence.id} {sentence.text}")
    with open("book.txt", "w", encoding="utf-8") as file:
        file.write("\n".join(lines))


def write_csv(path, header, rows):
    with open(path, "w", encoding="utf-8", newline="") as file:
        csv.writer(file).writerows([header.split(","), *rows])


def read(name):
    with open(f"out/{name}", encoding="utf-8-sig") as file:
        return file.read()


@cache
def recording_at(playlist, entry):
    path = unquote(urlsplit(urljoin(f"file:///out/{playlist}", entry)).path)
    return os.path.relpath(path, f"/{AUDIO}")


def read_playlist(name):
    clips, times = [], []
    for line in read(name).removesuffix("\n").split("\n"):
        if line.startswith("#EXTVLCOPT:"):
            times.append(int(line.split("=")[1].replace(".", "")))
        elif not line.startswith("#"):
            clips.append((recording_at(name, line), *times))
            times = []
    return clips


def play(clips):
    return [(recording, ms) for recording, start, end in clips for ms in range(start, end)]


def check_version(stem, sentences):
    """Checks one playlist and its navigation, and returns how long it is."""
    clips, points = read_playlist(f"{stem}.m3u8"), json.loads(read(f"{stem}.json"))
    heard = play(clips)
    assert heard == play(s.take for s in sentences if s.take)
    assert all((a[0], a[2]) != (b[0], b[1]) for a, b in zip(clips, clips[1:])), "not joined"

    expected = {
        "headings": [(s.text, s) for s in sentences if s.kind[0] == "h"],
        "pages": [(page, s) for s in sentences for page in s.pages],
        "sentences": [(s.text, s) for s in sentences],
    }
    for group, targets in expected.items():
        for point, (label, sentence) in zip(points[group], targets, strict=True):
            assert (point["label"], point["sentence"]) == (label, sentence.id)
            assert ("start" in point) == bool(sentence.take)
            if sentence.take:
                cue = point["start"]
                recording, start, end = clips[cue["clip_index"]]
                assert heard[cue["playlist_ms"]] == sentence.take[:2]
                assert (recording, cue["recording_ms"]) == sentence.take[:2]
                assert start <= cue["recording_ms"] < end

    for at, point in enumerate(points["sentences"]):
        assert ("skip_to_ms" in point) == (sentences[at].kind == "note")
        if "skip_to_ms" in point:
            following = next((s for s in sentences[at:] if s.kind != "note" and s.take), None)
            if following:
                assert heard[point["skip_to_ms"]] == following.take[:2]
            else:
                assert point["skip_to_ms"] == len(heard)
    return len(heard)


def with_pauses(book, longest):
    """Returns the book with each kept pause as the end of its sentence's take."""
    with open("log.csv", encoding="utf-8", newline="") as file:
        marked = set(play((r["recording"], int(r["start_ms"]), int(r["end_ms"])) for r in csv.DictReader(file)))
    paused = list(book)
    for at, (own, following) in enumerate(zip(book, book[1:])):
        if own.take and following.take and own.take[0] == following.take[0]:
            recording, start, end = own.take
            pause = range(end, following.take[1])
            if len(pause) <= longest and not any((recording, ms) in marked for ms in pause):
                paused[at] = replace(own, take=(recording, start, end + len(pause)))
    return paused


def check(book, limit, catalog=None, longest_pause=None):
    """Runs the program and checks all that it wrote, with --daisy if there's a catalog."""
    command = [os.environ["PROGRAM"], "book.txt", "recordings.csv", "log.csv", "--out", "out"]
    options = ["--volume-length", f"{limit}ms", "--audio", f"../{AUDIO}"] + ["--daisy"] * bool(catalog)
    if longest_pause is not None:
        options += ["--keep-pauses", f"{longest_pause}ms"]
        book = with_pauses(book, longest_pause)
    run = subprocess.run([*command, *options], capture_output=True)
    unrecorded = [(s.id, s.text) for s in book if not s.take]
    assert run.returncode == (1 if unrecorded else 0), run.stderr
    rows = csv.DictReader(read("to-record.csv").splitlines(), delimiter=";")
    assert [(row["sentence"], row["text"]) for row in rows] == unrecorded

    contents = json.loads(read("contents.json"))
    assert contents["is_complete"] == (not unrecorded)
    has_daisy = bool(catalog) and not unrecorded
    assert len(os.listdir("out")) == 3 + (4 + has_daisy) * len(contents["volumes"])
    done, volumes, headings, pages = 0, [], [], []
    for number, volume in enumerate(contents["volumes"], 1):
        stem = f"volume-{number:02}"
        sentences = book[done:done + len(json.loads(read(f"{stem}.full.json"))["sentences"])]
        done += len(sentences)
        volumes.append(sentences)
        assert sentences[0].kind != "note"
        assert check_version(f"{stem}.full", sentences) == volume["full_ms"] <= limit
        without_notes = [s for s in sentences if s.kind != "note"]
        assert check_version(f"{stem}.no-notes", without_notes) == volume["no_notes_ms"]
        headings += [(s.id, int(s.kind[1]), number) for s in sentences if s.kind[0] == "h"]
        pages += [(page, number) for s in sentences for page in s.pages]

    assert done == len(book)
    assert [(h["sentence"], h["level"], h["volume"]) for h in contents["headings"]] == headings
    assert [(p["label"], p["volume"]) for p in contents["pages"]] == pages

    if has_daisy:
        played = daisy_player.check(volumes, catalog, run.stdout.decode().split("\n")[-2])
        for number, (full, no_notes) in enumerate(played, 1):
            assert play(full) == play(read_playlist(f"volume-{number:02}.full.m3u8"))
            assert play(no_notes) == play(read_playlist(f"volume-{number:02}.no-notes.m3u8"))


# The checks make millions of objects, and searching those for cycles only takes time.
gc.disable()

for seed in range(100):
    print("seed", seed)
    rng = random.Random(seed)
    book, limit = generate(rng, rng.randint(1, 80), rng.choice([0, 0, 0.2, 1])), rng.randint(60, 200)
    check(book, limit)
    check(book, limit, fit_for_daisy(rng, book))

    book = generate(rng, rng.randint(1, 80), rng.choice([0, 0, 0.2]), is_untidy=True)
    check(book, 3 * limit, longest_pause=rng.randint(0, 12))
    check(book, 3 * limit, fit_for_daisy(rng, book), longest_pause=699)

print("100,000 sentences, about three times the Bible")
rng = random.Random(0)
book = generate(rng, 100_000, 0)
check(book, 20_000)
check(book, 200_000, fit_for_daisy(rng, book))
book = generate(rng, 100_000, 0, is_untidy=True)
check(book, 20_000, longest_pause=699)
