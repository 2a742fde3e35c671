// The book as DAISY 2.02 arranges it. daisy_files.stet writes that out.

import ./book { Level, Sentence }
import ./daisy_input { Metadata }
import ./edition { Edition, is_exact }
import ./playlist { Version }
import ./reading { Reading }
import ./recordings { Clip }

// A sentence with its audio. `has_note` says that the lines of its note come next.
pub data Par { sentence: Sentence, clip: Clip, has_note: Bool }

// `elapsed_ms` is how much of the book comes before this file, with notes on.
pub data Smil { number: Int, elapsed_ms: Int, pars: List<Par> }

pub fn Smil.length(self) -> Int { @pars.sum(par => par.clip.length()) }

pub data Volume { smils: List<Smil> }

pub type Mark = heading(Level, Text) | page(Text) | note

// `volume` and `smil` are numbers, from 1. `par` is a position in that SMIL file, from 0.
pub data Link { volume: Int, smil: Int, par: Size }

// A place that a listener can jump to, from any volume.
pub data Entry { mark: Mark, link: Link }

pub data Daisy { metadata: Metadata, volumes: List<Volume>, entries: List<Entry> }

pub spec fn pars_in(smils: [Smil]) -> [Par] { smils.flat_map(smil => smil.pars) }

// What a listener hears of it, if the player skips the notes when they're off.
pub spec fn audio(par: Par, version: Version) -> [(Text, Int)] {
  if version is :no_notes and par.sentence.role is :note { [] } else { playlist.audio(par.clip) }
}

pub spec fn heard(pars: [Par], version: Version) -> [(Text, Int)] {
  pars.flat_map(par => audio(par, version))
}

// Whether there's a par for each sentence, in order, with the whole of its clip.
pub spec fn are_pars_of(pars: [Par], readings: [Reading]) -> Bool {
  pars.size == readings.size and every at, par in pars {
    par.sentence == readings[at].sentence
      and readings[at].clip == par.clip
      and par.has_note
        == (par.sentence.role is not :note
          and at + 1 < readings.size
          and readings[at + 1].sentence.role is :note)
  }
}

proof fn pars_sound_as_their_readings(pars: [Par], readings: [Reading], version: Version) {
  require pars.size == readings.size
  require every at, par in pars {
    par.sentence == readings[at].sentence and readings[at].clip == par.clip
  }

  claim heard(pars, version) == playlist.wanted(readings, version)

  if pars.size > 0 {
    pars_sound_as_their_readings(pars[..pars.size - 1], readings[..pars.size - 1], version)
  }
}

fn pars_of(readings: [Reading]) -> List<Par> {
  claim are_pars_of(result, readings)

  List.filled_by(readings.size, at => {
    sentence = readings[at].sentence
    is_before_note = at + 1 < readings.size and readings[at + 1].sentence.is_note()
    Par {
      sentence,
      clip: readings[at].clip else panic("a draft gets no DAISY"),
      has_note: is_before_note and not sentence.is_note(),
    }
  })
}

// Whether a file starts at each heading and at the volume's start, and nowhere else.
pub spec fn are_split_at_headings(smils: [Smil]) -> Bool {
  every index, smil in smils {
    smil.pars.size > 0
      and (index == 0 or smil.pars[0].sentence.role is :heading(_))
      and every at in 1..smil.pars.size { smil.pars[at].sentence.role is not :heading(_) }
  }
}

pub spec fn are_numbered_after(smils: [Smil], files_before: Int) -> Bool {
  every at, smil in smils { smil.number == files_before + at + 1 }
}

// Divides a volume at its headings. `files_before` and `ms_before` count the earlier volumes.
fn smils_of(pars: [Par], files_before: Int, ms_before: Int) -> List<Smil> {
  claim pars_in(result) == pars
  claim are_split_at_headings(result)
  claim are_numbered_after(result, files_before)

  var smils = List<Smil>(), elapsed_ms = ms_before
  for at, par in pars {
    invariant pars_in(smils) == pars[..at]
    invariant are_split_at_headings(smils)
    invariant are_numbered_after(smils, files_before)

    if smils.is_empty() or par.sentence.role is :heading(_) {
      smils.push(Smil { number: files_before + smils.size + 1, elapsed_ms, pars: [] })
    }

    smils[smils.size - 1].pars.push(par)
    elapsed_ms += par.clip.length()
  }

  smils
}

// What ncc.html should list for this sentence.
pub spec fn wanted_marks(par: Par) -> [Mark] {
  heading: [Mark] = if par.sentence.role is :heading(level) {
    [:heading(level, par.sentence.text)]
  } else {
    []
  }

  note: [Mark] = if par.has_note { [:note] } else { [] }
  heading + par.sentence.pages.map(page => Mark.page(page)) + note
}

fn marks_on(par: Par) -> List<Mark> {
  claim result == wanted_marks(par)

  var marks = List<Mark>()
  if par.sentence.role is :heading(level) { marks.push(:heading(level, par.sentence.text)) }
  marks.append(par.sentence.pages.map(page => Mark.page(page)))
  if par.has_note { marks.push(:note) }
  marks
}

// The par that a player reaches, by going to the link's volume and opening the file of that number.
pub spec fn followed(link: Link, volumes: [Volume]) -> Par? {
  volume = volumes.get(link.volume - 1) else return none
  at = volume.smils.find_where(smil => smil.number == link.smil) else return none
  volume.smils[at].pars.get(link.par)
}

pub spec fn jumps(entries: [Entry], volumes: [Volume]) -> [(Mark, Par?)] {
  entries.map(entry => (entry.mark, followed(entry.link, volumes)))
}

pub spec fn wanted_jumps(pars: [Par]) -> [(Mark, Par?)] {
  pars.flat_map(par => wanted_marks(par).map(mark => (mark, some(par))))
}

pub spec fn all_pars(volumes: [Volume]) -> [Par] {
  volumes.flat_map(volume => pars_in(volume.smils))
}

fn entries_of(volumes: [Volume]) -> List<Entry> {
  proved require every volume in volumes { volume.smils.all_distinct(smil => smil.number) }

  claim jumps(result, volumes) == wanted_jumps(all_pars(volumes))

  var entries = List<Entry>()
  for index, volume in volumes {
    invariant jumps(entries, volumes) == wanted_jumps(all_pars(volumes[..index]))

    spec before_volume = jumps(entries, volumes)
    for file, smil in volume.smils {
      invariant jumps(entries, volumes)
        == before_volume + wanted_jumps(pars_in(volume.smils[..file]))

      spec before_smil = jumps(entries, volumes)
      for at, par in smil.pars {
        invariant jumps(entries, volumes) == before_smil + wanted_jumps(smil.pars[..at])

        link = Link { volume: index + 1, smil: smil.number, par: at }

        // No other file of the volume has this number, so the link leads back here.
        prove followed(link, volumes) == par
        entries.append(marks_on(par).map(mark => Entry { mark, link }))
      }
    }
  }

  entries
}

// Whether it has the volume's sentences, and plays just what the playlists do, as rule 8 says.
pub spec fn is_volume_of(smils: [Smil], volume: edition.Volume) -> Bool {
  are_pars_of(pars_in(smils), volume.readings)
    and are_split_at_headings(smils)
    and heard(pars_in(smils), :full) == playlist.heard(volume.full.clips)
    and heard(pars_in(smils), :no_notes) == playlist.heard(volume.no_notes.clips)
}

// Whether the SMIL files are numbered through the book, from 1.
pub spec fn are_numbered(volumes: [Volume]) -> Bool {
  every index, volume in volumes {
    are_numbered_after(volume.smils, volumes[..index].sum(earlier => earlier.smils.size))
  }
}

// Whether it keeps rules 5 and 8 in NOTES.md. The last part says that the entries are the book's
// headings, pages and notes, in order, and that each leads to its own sentence's par.
pub spec fn is_daisy_of(daisy: Daisy, edition: Edition) -> Bool {
  daisy.volumes.size == edition.volumes.size
    and (every index, volume in daisy.volumes {
      is_volume_of(volume.smils, edition.volumes[index])
    })
    and are_numbered(daisy.volumes)
    and jumps(daisy.entries, daisy.volumes) == wanted_jumps(all_pars(daisy.volumes))
}

// Every sentence of `edition` has to have its take.
pub fn build(edition: Edition, metadata: Metadata) -> Daisy {
  proved require every volume in edition.volumes {
    is_exact(volume.full, volume.readings, :full)
      and is_exact(volume.no_notes, volume.readings, :no_notes)
  }

  claim is_daisy_of(result, edition)

  var volumes = List<Volume>(), files_before = 0, ms_before = 0
  for volume in edition.volumes {
    invariant are_numbered(volumes) and files_before == volumes.sum(done => done.smils.size)

    smils = smils_of(pars_of(volume.readings), files_before, ms_before)
    proof pars_sound_as_their_readings(pars_in(smils), volume.readings, :full)
    proof pars_sound_as_their_readings(pars_in(smils), volume.readings, :no_notes)
    files_before += smils.size
    ms_before += volume.full.length
    volumes.push(Volume { smils })
  }

  Daisy { metadata, entries: entries_of(volumes), volumes }
}

pub type PageKind = front | normal | special

pub fn page_kind(page: Str) -> PageKind {
  if page.bytes.all(byte => byte.is_digit()) and not page.starts_with("0") { return :normal }
  if page.bytes.all(byte => "ivxlcdm".bytes.has(byte.lower_ascii())) { :front } else { :special }
}

// What the whole book has.
pub data Totals {
  length: Int = 0,
  smil_files: Int = 0,
  headings: Int = 0,
  depth: Int = 0,
  front_pages: Int = 0,
  normal_pages: Int = 0,
  special_pages: Int = 0,
  max_normal_page: Text = "0",  // as text, since it may have any number of digits
  notes: Int = 0,
}

fn Totals.add_page(edit self, page: Str) {
  match page_kind(page) {
    :front => @front_pages += 1
    :special => @special_pages += 1
    :normal => {
      @normal_pages += 1
      if (page.size, page) > (@max_normal_page.size, @max_normal_page[..]) {
        @max_normal_page = page
      }
    }
  }
}

pub fn Daisy.totals(self) -> Totals {
  var totals = Totals {
    length: @volumes.sum(volume => volume.smils.sum(smil => smil.length())),
    smil_files: @volumes.sum(volume => volume.smils.size),
  }

  for entry in @entries {
    match entry.mark {
      :heading(level, _) => {
        totals.headings += 1
        totals.depth = max(totals.depth, level)
      }
      :page(page) => totals.add_page(page)
      :note => totals.notes += 1
    }
  }

  totals
}
