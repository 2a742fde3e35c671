// The book as DAISY 2.02 arranges it. daisy_files.stet writes that out.

import ./book { Level, Sentence }
import ./daisy_input { Metadata }
import ./edition { Edition }
import ./recordings { Clip }
import ./selection { Reading }

// A sentence with its take. `has_note` says that the lines of its note come next.
pub data Par { sentence: Sentence, clip: Clip, has_note: Bool }

// `elapsed_ms` is how much of the book comes before this file, with notes on.
pub data Smil { number: Int, elapsed_ms: Int, pars: List<Par> }

pub fn Smil.length(self) -> Int { @pars.sum(par => par.clip.length()) }

pub data Volume { smils: List<Smil> }

pub type Mark = heading(Level, Text) | page(Text) | note

// `volume` and `smil` are numbers, from 1. `par` is a position in that SMIL file, from 0.
pub data Link { volume: Int, smil: Int, par: Size }

// A place that a listener can jump to, from any volume.
pub data Entry { mark: Mark, link: Link }

pub data Daisy { metadata: Metadata, volumes: List<Volume>, entries: List<Entry> }

fn pars_of(readings: [Reading]) -> List<Par> {
  List.filled_by(readings.size, at => {
    sentence = readings[at].sentence
    is_before_note = at + 1 < readings.size and readings[at + 1].sentence.is_note()
    Par {
      sentence,
      clip: readings[at].clip else panic("a draft gets no DAISY"),
      has_note: is_before_note and not sentence.is_note(),
    }
  })
}

// Divides a volume at its headings. `files_before` and `ms_before` count the earlier volumes.
fn smils_of(pars: [Par], files_before: Int, ms_before: Int) -> List<Smil> {
  var smils = List<Smil>(), elapsed_ms = ms_before
  for par in pars {
    if smils.is_empty() or par.sentence.role is :heading(_) {
      smils.push(Smil { number: files_before + smils.size + 1, elapsed_ms, pars: [] })
    }

    smils[smils.size - 1].pars.push(par)
    elapsed_ms += par.clip.length()
  }

  smils
}

fn marks_on(par: Par) -> List<Mark> {
  var marks = List<Mark>()
  if par.sentence.role is :heading(level) { marks.push(:heading(level, par.sentence.text)) }
  marks.append(par.sentence.pages.map(page => Mark.page(page)))
  if par.has_note { marks.push(:note) }
  marks
}

fn entries_of(volumes: [Volume]) -> List<Entry> {
  var entries = List<Entry>()
  for index, volume in volumes {
    for smil in volume.smils {
      for at, par in smil.pars {
        link = Link { volume: index + 1, smil: smil.number, par: at }
        entries.append(marks_on(par).map(mark => Entry { mark, link }))
      }
    }
  }

  entries
}

// Every sentence of `assembled` has to have its take.
pub fn build(assembled: Edition, metadata: Metadata) -> Daisy {
  var volumes = List<Volume>(), files_before = 0, ms_before = 0
  for volume in assembled.volumes {
    smils = smils_of(pars_of(volume.readings), files_before, ms_before)
    files_before += smils.size
    ms_before += volume.full.length
    volumes.push(Volume { smils })
  }

  Daisy { metadata, entries: entries_of(volumes), volumes }
}

pub type PageKind = front | normal | special

pub fn page_kind(page: Str) -> PageKind {
  if page.bytes.all(byte => byte.is_digit()) and not page.starts_with("0") { return :normal }
  if page.bytes.all(byte => "ivxlcdm".bytes.has(byte.lower_ascii())) { :front } else { :special }
}

// What the whole book has.
pub data Totals {
  length: Int = 0,
  smil_files: Int = 0,
  headings: Int = 0,
  depth: Int = 0,
  front_pages: Int = 0,
  normal_pages: Int = 0,
  special_pages: Int = 0,
  max_normal_page: Text = "0",  // as text, since it may have any number of digits
  notes: Int = 0,
}

fn Totals.add_page(edit self, page: Str) {
  match page_kind(page) {
    :front => @front_pages += 1
    :special => @special_pages += 1
    :normal => {
      @normal_pages += 1
      if (page.size, page) > (@max_normal_page.size, @max_normal_page[..]) {
        @max_normal_page = page
      }
    }
  }
}

pub fn Daisy.totals(self) -> Totals {
  var totals = Totals {
    length: @volumes.sum(volume => volume.smils.sum(smil => smil.length())),
    smil_files: @volumes.sum(volume => volume.smils.size),
  }

  for entry in @entries {
    match entry.mark {
      :heading(level, _) => {
        totals.headings += 1
        totals.depth = max(totals.depth, level)
      }
      :page(page) => totals.add_page(page)
      :note => totals.notes += 1
    }
  }

  totals
}
