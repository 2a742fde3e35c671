// Writes each volume's DAISY folder. The book's own ids may be any text, so the ids here come from
// a sentence's place instead.

import codec
import ./daisy { Daisy, Link, Par, Smil, Totals, Volume, page_kind }
import ./output { File }
import ./time_format { Seconds, clock_time }

const format_name = "Daisy 2.02"
const text_file = "text.html"
const markup_characters = ascii_set(`&<>"`)

// What a URL's path holds as it is. A colon is left out, since it could end a scheme.
const plain_in_url =
  ascii_set_where(c => c is 'a'..='z' | 'A'..='Z' | '0'..='9' | '-' | '.' | '_' | '~' | '/')

// An attribute's tab would be read as a space, and XML has no way to write U+FFFE or U+FFFF. The
// other characters that it forbids are refused when the book is read.
fn escaped(text: Str) -> Text {
  codec.escape_markup(text, markup_characters)
    .replace("\t", "&#9;")
    .replace("\u{fffe}", "\u{fffd}")
    .replace("\u{ffff}", "\u{fffd}")
}

fn meta_time(ms: Int) -> Text { clock_time(ms).pad_start("hh:mm:ss.mmm".size, '0') }

fn meta(name: Str, content: Str) -> Text {
  "<meta name=\"{name}\" content=\"{escaped(content)}\"/>"
}

fn smil_file(number: Int) -> Text { "{number.zero_pad(4)}.smil" }

fn par_id(at: Int) -> Text { "par{at + 1}" }

fn text_id(smil_number: Int, at: Int) -> Text { "text{smil_number}-{at + 1}" }

fn xhtml(title: Str, metas: [Text], body: [Text]) -> Text {
  charset: List<Text> = [`<meta http-equiv="Content-Type" content="text/html; charset=utf-8"/>`]
  """
    <?xml version="1.0" encoding="utf-8"?>
    <!DOCTYPE html PUBLIC "-//W3C//DTD XHTML 1.0 Transitional//EN" "http://www.w3.org/TR/xhtml1/DTD/xhtml1-transitional.dtd">
    <html xmlns="http://www.w3.org/1999/xhtml">
    <head>
    <title>{escaped(title)}</title>
    {(charset + metas).join("\n")}
    </head>
    <body>
    {body.join("\n")}
    </body>
    </html>

    """
}

fn text_html(title: Str, volume: Volume) -> Text {
  var body = List<Text>()
  for smil in volume.smils {
    for at, par in smil.pars {
      id = text_id(smil.number, at)
      text = escaped(par.sentence.text)
      body.push(match par.sentence.role {
        :heading(level) => "<h{level} id=\"{id}\">{text}</h{level}>"
        :body => "<p id=\"{id}\">{text}</p>"
        :note => "<p id=\"{id}\" class=\"notebody\">{text}</p>"
      })
    }
  }

  xhtml(title, [], body)
}

fn par_element(par: Par, smil_number: Int, at: Int) -> Text {
  skippable = if par.sentence.is_note() { ` system-required="footnote-on"` } else { "" }
  src = par.clip.recording.percent_encode(plain_in_url)
  begin = Seconds.units(par.clip.start)
  end = Seconds.units(par.clip.end)
  """
    <par endsync="last" id="{par_id(at)}"{skippable}>
      <text src="{text_file}#{text_id(smil_number, at)}" id="text{at + 1}"/>
      <audio src="{src}" clip-begin="npt={begin}s" clip-end="npt={end}s" id="audio{at + 1}"/>
    </par>
    """
}

fn smil_text(smil: Smil, identifier: Str) -> Text {
  var body = List<Text>()
  for at, par in smil.pars {
    if par.has_note { body.push("<seq>") }
    body.push(par_element(par, smil.number, at))
    is_before_note = smil.pars.get(at + 1) is some(next) and next.sentence.is_note()
    if par.sentence.is_note() and not is_before_note { body.push("</seq>") }
  }

  """
    <?xml version="1.0" encoding="utf-8"?>
    <!DOCTYPE smil PUBLIC "-//W3C//DTD SMIL 1.0//EN" "http://www.w3.org/TR/REC-smil/SMIL10.dtd">
    <smil>
    <head>
    {meta("dc:format", format_name)}
    {meta("dc:identifier", identifier)}
    {meta("ncc:timeInThisSmil", meta_time(smil.length()))}
    {meta("ncc:totalElapsedTime", meta_time(smil.elapsed_ms))}
    <layout><region id="txtView"/></layout>
    </head>
    <body>
    <seq dur="{Seconds.units(smil.length())}s">
    {body.join("\n")}
    </seq>
    </body>
    </smil>

    """
}

fn audio_list(volume: Volume) -> Text {
  var names = Set<Text>()
  for smil in volume.smils {
    for par in smil.pars { names.add(par.clip.recording) }
  }

  names.map(name => "{name}\n").join("")
}

fn volume_in_set(number: Int, daisy: Daisy) -> Text { "{number} of {daisy.volumes.size}" }

fn ncc_metas(daisy: Daisy, totals: Totals, volume_number: Int) -> List<Text> {
  metadata = daisy.metadata
  var metas: List<Text> = [meta("dc:title", metadata.title)]
  if metadata.author is some(author) { metas.push(meta("dc:creator", author)) }
  metas + [
    meta("dc:identifier", metadata.identifier),
    meta("dc:language", metadata.language),
    meta("dc:publisher", metadata.publisher),
    meta("dc:date", metadata.date),
    meta("dc:format", format_name),
    meta("ncc:charset", "utf-8"),
    meta("ncc:multimediaType", "audioFullText"),
    meta("ncc:totalTime", meta_time(totals.length)),
    meta("ncc:depth", "{totals.depth}"),
    meta("ncc:tocItems", "{daisy.entries.size}"),
    meta("ncc:pageFront", "{totals.front_pages}"),
    meta("ncc:pageNormal", "{totals.normal_pages}"),
    meta("ncc:pageSpecial", "{totals.special_pages}"),
    meta("ncc:maxPageNormal", totals.max_normal_page),
    meta("ncc:footnotes", "{totals.notes}"),
    meta("ncc:setInfo", volume_in_set(volume_number, daisy)),
  ]
}

fn anchor(link: Link, label: Str, daisy: Daisy, from_volume: Int) -> Text {
  rel = if link.volume == from_volume { "" } else { " rel=\"{volume_in_set(link.volume, daisy)}\"" }
  "<a href=\"{smil_file(link.smil)}#{par_id(link.par)}\"{rel}>{escaped(label)}</a>"
}

fn ncc_html(daisy: Daisy, totals: Totals, volume_number: Int) -> Text {
  var body = List<Text>(), note_number = 0
  for at, entry in daisy.entries {
    (tag, class, label): (Text, Text?, Text) = match entry.mark {
      // The book starts with a heading, which comes before that sentence's pages.
      :heading(level, text) => ("h{level}", if at == 0 { "title" } else { none }, text)
      :page(page) => ("span", "page-{page_kind(page).name}", page)
      :note => {
        note_number += 1
        ("span", "noteref", "{note_number}")
      }
    }

    class_attribute = if class is some(name) { " class=\"{name}\"" } else { "" }
    link = anchor(entry.link, label, daisy, volume_number)
    body.push("<{tag} id=\"ncc{at + 1}\"{class_attribute}>{link}</{tag}>")
  }

  xhtml(daisy.metadata.title, ncc_metas(daisy, totals, volume_number), body)
}

pub fn files(daisy: Daisy) -> List<File> {
  totals = daisy.totals()
  var all = List<File>()
  for index, volume in daisy.volumes {
    folder = "{output.daisy_prefix}{(index + 1).zero_pad(2)}"
    all.push(File { name: "{folder}/ncc.html", contents: ncc_html(daisy, totals, index + 1) })
    all.push(File {
      name: "{folder}/{text_file}",
      contents: text_html(daisy.metadata.title, volume),
    })

    all.push(File { name: "{folder}/audio.txt", contents: audio_list(volume) })
    for smil in volume.smils {
      all.push(File {
        name: "{folder}/{smil_file(smil.number)}",
        contents: smil_text(smil, daisy.metadata.identifier),
      })
    }
  }

  all
}
