// Reads a mosaic's rows for a member of its crew. Its revisions are read in src/history.stet.
import error
import ./access { Viewer }
import ./contests { Contests }
import ./layer { Layer }
import ./mosaic { Mosaic }
import ./seating { Section }
import ./state { State, opened }
import ./version { SavedPicture, Version }

pub fn mosaic(state: State, viewer: Viewer) -> Mosaic {
  viewer.open(state.mosaics.get(viewer.mosaic_id()) else panic("a crew has a mosaic"))
}

pub fn layer(state: State, viewer: Viewer, name: Str) -> Layer {
  viewer.open(error.found(state.layers.get((viewer.mosaic_id(), name))))
}

// The layers and their names, from the bottom up.
pub fn stack(state: State, viewer: Viewer) -> List<(Text, Layer)> {
  claim every (name, row) in result {
    opened(state.layers.row((viewer.mosaic_id(), name))) == some(row)
  }

  claim every name: Text {
    if state.layers.row((viewer.mosaic_id(), name)) is not none {
      any (listed, _) in result { listed == name }
    }
  }

  claim every j in 0..result.size {
    every i in 0..j { result[i].1.position <= result[j].1.position }
  }

  rows = state.layers.all().under(viewer.mosaic_id()).to_list()
  rows.map(((key, stored)) => (key.1, viewer.open(stored))).sorted_by(((_, row)) => row.position)
}

pub fn contests(state: State, viewer: Viewer, name: Str) -> Contests {
  claim state.has_contests(viewer.mosaic_id(), name, result)

  rows = state.proposals.all().under((viewer.mosaic_id(), name)).to_list()
  Contests { proposals: rows.map(((key, stored)) => (key.2, viewer.open(stored))) }
}

// The number of the latest version, or 0 if there's none.
pub fn latest_version(state: State, viewer: Viewer) -> Int {
  state.versions.count_under(viewer.mosaic_id())
}

// The versions and their numbers, oldest first.
pub fn versions(state: State, viewer: Viewer) -> List<(Int, Version)> {
  rows = state.versions.all().under(viewer.mosaic_id()).to_list()
  rows.map(((key, stored)) => (key.1, viewer.open(stored)))
}

pub fn version(state: State, viewer: Viewer, number: Int) -> Version {
  viewer.open(error.found(state.versions.get((viewer.mosaic_id(), number))))
}

pub fn saved_picture(state: State, viewer: Viewer, number: Int) -> SavedPicture {
  viewer.open(error.found(state.pictures.get((viewer.mosaic_id(), number))))
}

pub fn find_section(state: State, viewer: Viewer, name: Str) -> Section? {
  viewer.open(try state.sections.get((viewer.mosaic_id(), name)))
}

pub fn section(state: State, viewer: Viewer, name: Str) -> Section {
  error.found(find_section(state, viewer, name))
}

// The sections and their names, in the order of those.
pub fn sections(state: State, viewer: Viewer) -> List<(Text, Section)> {
  // It has each of the mosaic's sections once, and no others.
  claim every (name, section) in result {
    opened(state.sections.row((viewer.mosaic_id(), name))) == some(section)
  }

  claim every name: Text {
    if state.sections.row((viewer.mosaic_id(), name)) is not none {
      any (listed, _) in result { listed == name }
    }
  }

  claim every j in 0..result.size {
    every i in 0..j { result[i].0 != result[j].0 }
  }

  rows = state.sections.all().under(viewer.mosaic_id()).to_list()
  rows.map(((key, stored)) => (key.1, viewer.open(stored)))
}
