// A collection as it's kept in the browser. It's one text, so a save is whole or doesn't happen.
import json { Json }
import ./rules/collection { Collection, Holding }
import ./rules/cooling { Cooling }
import ./rules/shelf { niche_count }
import ./specimen_file { SpecimenFile }

data SavedHolding { number: Int, is_kept: Bool, specimen: SpecimenFile }

// `lifts` is the last number that a specimen was given. It keeps the name that saves have for it.
data SaveFile { lifts: Size, cooling: Cooling, is_attended: Bool, niches: List<SavedHolding?> }
  where niches.size == niche_count

SaveFile is Json { is_saved = true }

pub fn write(collection: Collection) -> Text {
  json.encode(SaveFile {
    lifts: collection.last_number,
    cooling: collection.cooling,
    is_attended: collection.is_attended,
    niches: collection.niches.map(held => held.map(it => SavedHolding {
      number: it.number,
      is_kept: it.is_kept,
      specimen: SpecimenFile.of(it.mold),
    })),
  })
}

// Returns none if it's unreadable, or if any specimen isn't sound.
pub fn read(text: Str) -> Collection? {
  file = try json.try_decode<SaveFile>(text)
  var niches = List<Holding?>()
  for held in file.niches {
    niches.push(match held {
      some(it) => Holding {
        number: it.number,
        is_kept: it.is_kept,
        mold: try it.specimen.to_mold(),
      }
      none => none
    })
  }

  Collection {
    niches,
    last_number: file.lifts,
    cooling: file.cooling,
    is_attended: file.is_attended,
  }
}
