// Collects a file's versions, and refuses a key that's there twice.
import ./history_file { Problem }
import ./version { Version }

pub type UniqueKeys {
  pub readonly versions: List<Version> = [],
  row_of_key: Map<Text, Size> = Map(),
}
  claim @versions.all_distinct(version => version.key)
  claim every version in @versions { @row_of_key.has(version.key) }
  claim every key, row in @row_of_key { has_key_in_row(@versions, key, row) }

pub spec fn has_key_in_row(versions: [Version], key: [u8], row: Int) -> Bool {
  any version in versions { version.key == key and version.row == row }
}

pub fn UniqueKeys.new() -> UniqueKeys {
  claim result.versions.is_empty()

  UniqueKeys {}
}

pub fn UniqueKeys.add(edit self, take version: Version) fails Problem {
  claim if succeeds { @versions == old @versions + [old version] }
  claim if fails Problem(problem) {
    problem is :repeated_key(key, first_row, second_row)
      and has_key_in_row(old @versions, key, first_row)
      and key == old version.key
      and second_row == old version.row
  }

  if @row_of_key.get(version.key) is some(first_row) {
    fail Problem.repeated_key(version.key, first_row, version.row)
  }

  @row_of_key[version.key] = version.row
  @versions.push(version)
}

pub fn UniqueKeys.into_versions(take self) -> List<Version> {
  claim result == old @versions

  take @versions
}
