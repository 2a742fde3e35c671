// The book as DAISY 2.02 arranges it. daisy_files.stet writes that out.

import ./book { Sentence }
import ./daisy_input { Metadata }
import ./edition { Edition }
import ./recordings { Clip }
import ./selection { Reading }

// A sentence with its take. `has_note` says that the lines of its note come next.
pub data Par { sentence: Sentence, clip: Clip, has_note: Bool }

// `elapsed_ms` is how much of the book comes before this file, with notes on.
pub data Smil { number: Int, elapsed_ms: Int, pars: List<Par> }

pub fn Smil.length(self) -> Int { @pars.sum(par => par.clip.length()) }

pub data Volume { smils: List<Smil> }

pub data Daisy { metadata: Metadata, volumes: List<Volume> }

fn pars_of(readings: [Reading]) -> List<Par> {
  List.filled_by(readings.size, at => {
    sentence = readings[at].sentence
    is_before_note = at + 1 < readings.size and readings[at + 1].sentence.is_note()
    Par {
      sentence,
      clip: readings[at].clip else panic("a draft gets no DAISY"),
      has_note: is_before_note and not sentence.is_note(),
    }
  })
}

// Divides a volume at its headings. `files_before` and `ms_before` count the earlier volumes.
fn smils_of(pars: [Par], files_before: Int, ms_before: Int) -> List<Smil> {
  var smils = List<Smil>(), elapsed_ms = ms_before
  for par in pars {
    if smils.is_empty() or par.sentence.role is :heading(_) {
      smils.push(Smil { number: files_before + smils.size + 1, elapsed_ms, pars: [] })
    }

    smils[smils.size - 1].pars.push(par)
    elapsed_ms += par.clip.length()
  }

  smils
}

// Every sentence of `assembled` has to have its take.
pub fn build(assembled: Edition, metadata: Metadata) -> Daisy {
  var volumes = List<Volume>(), files_before = 0, ms_before = 0
  for volume in assembled.volumes {
    smils = smils_of(pars_of(volume.readings), files_before, ms_before)
    files_before += smils.size
    ms_before += volume.full.length
    volumes.push(Volume { smils })
  }

  Daisy { metadata, volumes }
}
