"""Follows the DAISY folders as a player would, for listen.py.

Nothing here comes from the program's code, so one slip can't change both.
"""
import os
import re
from urllib.parse import unquote, urljoin, urlsplit
from xml.etree import ElementTree

XHTML = "{http://www.w3.org/1999/xhtml}"


def shown(text):
    return re.sub("[\ufffe\uffff]", "\ufffd", text)


def meta_time(ms):
    return f"{ms // 3_600_000:02}:{ms // 60_000 % 60:02}:{ms // 1000 % 60:02}.{ms % 1000:03}"


def milliseconds(time, prefix=""):
    return int("".join(re.fullmatch(rf"{prefix}(\d+)\.(\d{{3}})s", time).groups()))


def page_class(page):
    if re.fullmatch("[1-9][0-9]*", page):
        return "page-normal"
    return "page-front" if re.fullmatch("[ivxlcdmIVXLCDM]+", page) else "page-special"


def parse(path):
    """Returns a well-formed file's root and its metas, having checked its ids."""
    root = ElementTree.parse(path).getroot()
    ids = [element.get("id") for element in root.iter() if "id" in element.attrib]
    assert len(set(ids)) == len(ids) and all(re.fullmatch(r"[A-Za-z][\w.-]*", id, re.A) for id in ids)
    metas = [(meta.get("name"), meta.get("content")) for meta in root.findall("{*}head/{*}meta[@name]")]
    assert len(dict(metas)) == len(metas)
    return root, dict(metas)


def clip_of(par):
    audio = par.find("audio")
    url = urlsplit(urljoin("file:///disc/0001.smil", audio.get("src")))
    assert url.scheme == "file" and url.path.startswith("/disc/") and not url.query + url.fragment
    times = [milliseconds(audio.get(name), "npt=") for name in ["clip-begin", "clip-end"]]
    return (unquote(url.path.removeprefix("/disc/")), *times)


def length_of(sentences):
    return sum(s.take[2] - s.take[1] for s in sentences)


def groups(sentences, starts_one):
    found = []
    for sentence in sentences:
        if not found or starts_one(sentence):
            found.append([])
        found[-1].append(sentence)
    return found


def read_smil(path, sentences, elapsed, identifier):
    """Checks one SMIL file's shape, and returns its pars."""
    root, metas = parse(path)
    assert metas == {
        "dc:format": "Daisy 2.02",
        "dc:identifier": identifier,
        "ncc:timeInThisSmil": meta_time(length_of(sentences)),
        "ncc:totalElapsedTime": meta_time(elapsed),
    }
    assert root.find("head/layout/region") is not None
    [main] = root.find("body")
    assert main.tag == "seq" and milliseconds(main.get("dur")) == length_of(sentences)
    for child, passage in zip(main, groups(sentences, lambda s: s.kind != "note"), strict=True):
        assert child.tag == ("seq" if passage[1:] else "par")
        required = [par.get("system-required") for par in child.iter("par")]
        assert required == [None] + ["footnote-on"] * len(passage[1:])
    pars = list(main.iter("par"))
    assert all(par.get("endsync") == "last" and [x.tag for x in par] == ["text", "audio"] for par in pars)
    return pars


def entries_of(book):
    """Returns what ncc.html should list, each as (tag, class, label, sentence)."""
    entries, notes = [], 0
    for first, *note in groups(book, lambda s: s.kind != "note"):
        if first.kind[0] == "h":
            entries.append((first.kind, None if entries else "title", shown(first.text), first))
        entries += [("span", page_class(page), shown(page), first) for page in first.pages]
        if note:
            notes += 1
            entries.append(("span", "noteref", str(notes), first))
    return entries


def check(volumes, catalog, printed_line):
    """`volumes` has each one's sentences. Returns each one's clips, with notes on and off."""
    book = [sentence for sentences in volumes for sentence in sentences]
    smil_count, elapsed, played, clip_by_link = 0, 0, [], {}
    for number, sentences in enumerate(volumes, 1):
        folder = f"out/daisy-{number:02}"
        texts = parse(f"{folder}/text.html")[0].find(f"{XHTML}body")
        assert [(x.tag, x.text) for x in texts] == [
            (XHTML + (s.kind if s.kind[0] == "h" else "p"), shown(s.text)) for s in sentences
        ]

        names, pars = ["audio.txt", "ncc.html", "text.html"], []
        for section in groups(sentences, lambda s: s.kind[0] == "h"):
            smil_count += 1
            names.append(f"{smil_count:04}.smil")
            for par in read_smil(f"{folder}/{names[-1]}", section, elapsed, shown(catalog["identifier"])):
                pars.append(par)
                clip_by_link[number, f"{names[-1]}#{par.get('id')}"] = clip_of(par)
            elapsed += length_of(section)
        assert sorted(os.listdir(folder)) == sorted(names)
        assert [par.find("text").get("src") for par in pars] == [f"text.html#{x.get('id')}" for x in texts]

        clips = [clip_of(par) for par in pars]
        assert clips == [s.take for s in sentences]
        played.append((clips, [c for c, par in zip(clips, pars) if not par.get("system-required")]))
        with open(f"{folder}/audio.txt", encoding="utf-8") as file:
            assert file.read() == "".join(f"{name}\n" for name in dict.fromkeys(c[0] for c in clips))

    entries = entries_of(book)
    front, normal, special, notes = (
        [label for _, found, label, _ in entries if found == wanted]
        for wanted in ["page-front", "page-normal", "page-special", "noteref"]
    )
    levels = [int(s.kind[1]) for s in book if s.kind[0] == "h"]
    for number in range(1, len(volumes) + 1):
        root, metas = parse(f"out/daisy-{number:02}/ncc.html")
        assert metas == {
            **{f"dc:{key}".replace("author", "creator"): shown(value) for key, value in catalog.items()},
            "dc:format": "Daisy 2.02",
            "ncc:charset": "utf-8",
            "ncc:multimediaType": "audioFullText",
            "ncc:totalTime": meta_time(length_of(book)),
            "ncc:depth": str(max(levels)),
            "ncc:tocItems": str(len(entries)),
            "ncc:pageFront": str(len(front)),
            "ncc:pageNormal": str(len(normal)),
            "ncc:pageSpecial": str(len(special)),
            "ncc:maxPageNormal": str(max(map(int, normal), default=0)),
            "ncc:footnotes": str(len(notes)),
            "ncc:setInfo": f"{number} of {len(volumes)}",
        }
        for item, (tag, kind, label, sentence) in zip(root.find(f"{XHTML}body"), entries, strict=True):
            [link] = item
            assert (item.tag, item.get("class"), link.text) == (XHTML + tag, kind, label) and item.get("id")
            volume = number
            if "rel" in link.attrib:
                volume, count = map(int, link.get("rel").split(" of "))
                assert volume != number and count == len(volumes)
            assert clip_by_link[volume, link.get("href")] == sentence.take

    assert printed_line == (
        f"DAISY 2.02: SMIL files {smil_count}, headings {len(levels)}, pages {len(front + normal + special)} "
        f"(front {len(front)}, normal {len(normal)}, special {len(special)}), notes {len(notes)}"
    )
    return played
