// A version is only the start of a hash, so a sender can make two files that share one.
import ./description { Description, Version }
import ./frame { Frame }

// Two different files have been announced under one version.
pub data VersionClash {}

// Compares the version's announcements in these frames with each other, and with any earlier one.
pub fn check(version: Version, earlier: Description?, frames: [Frame]) {
  claim fails == has_two_files(version, earlier, frames)

  var known = copy earlier
  for at, heard in frames {
    invariant every file: Description {
      is_announced(file, version, earlier, frames[..at]) == (known == file)
    }

    if heard is :announcement(announced) and announced.version() == version {
      if known is some(first) and first != announced { fail VersionClash {} }
      known = announced
    }
  }
}

// Whether the file was announced under this version, earlier or in these frames.
pub spec fn is_announced(
  file: Description,
  version: Version,
  earlier: Description?,
  frames: [Frame],
) -> Bool {
  earlier == file or any heard in frames {
    heard is :announcement(announced) and announced == file and announced.version() == version
  }
}

pub spec fn has_two_files(version: Version, earlier: Description?, frames: [Frame]) -> Bool {
  any one: Description {
    any other: Description {
      one != other
        and is_announced(one, version, earlier, frames)
        and is_announced(other, version, earlier, frames)
    }
  }
}
