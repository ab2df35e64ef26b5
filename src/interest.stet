// Which versions a run wants. With --only, it takes an announcement to tell.
import ./description { Description, Name }
import ./frame { Frame }
import ./transfer { Transfer }

pub type Interest = wanted | undecided

// The run has no more to do with this version, and says nothing of it.
pub data LeftOut {}

// Goes by the version's announcements, earlier or in these frames, and leaves it out if they all
// have other names. If they clash, one with the name is enough, so that the clash is reported.
pub fn admit(progress: Transfer, frames: [Frame], only: Name?) -> ignorable Interest {
  claim fails == is_another_file(progress, frames, only)
  claim if succeeds { (result is :wanted) == is_wanted(progress, frames, only) }

  // Frames are never passed over for lack of an announcement.
  claim if only is not none and every file: Description { not progress.is_told_of(file, frames) } {
    succeeds and result is :undecided
  }

  name = only else return :wanted
  var has_other_name = false
  if progress.stage.description() is some(earlier) {
    if earlier.name == name { return :wanted }
    has_other_name = true
  }

  for heard in frames {
    if heard is :announcement(announced) and announced.version() == progress.version {
      if announced.name == name { return :wanted }
      has_other_name = true
    }
  }

  if has_other_name { fail LeftOut {} }
  :undecided
}

spec fn is_wanted(progress: Transfer, frames: [Frame], only: Name?) -> Bool {
  only is none or any file: Description { progress.is_told_of(file, frames) and only == file.name }
}

// Whether the version has been announced, but never with the name that's wanted.
pub spec fn is_another_file(progress: Transfer, frames: [Frame], only: Name?) -> Bool {
  not is_wanted(progress, frames, only)
    and any file: Description { progress.is_told_of(file, frames) }
}
