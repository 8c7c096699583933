// Giving a specimen away as a file, and adding one from anyone's.
import browser
import widgets/toasts
import ./rules/shelf { Niche }
import ./session
import ./specimen_file
import ./vault
import ./wording

pub fn download(niche: Niche) {
  specimen = session.world.shelf.niches[niche] else panic("the niche has a specimen")
  text = specimen_file.write(session.world.pot.mold_of(specimen))
  Files.download(File([text], "bismuth-{specimen.number}.json"))
}

pub action add_specimen(file: File) {
  queue if running

  text = await Files.read_text(file)
  if vault.has_pot and add_from(text) is some(refusal) { toasts.show(refusal) }
}

// Returns why it was refused, if it was.
fn add_from(text: Str?) -> Text? {
  mold = specimen_file.read(text else return wording.unsound_file) else return wording.unsound_file
  wording.explain_addition(try session.add(mold), mold)
}
