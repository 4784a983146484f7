// The layouts that the shell was given, one for each version.
import ./layouts { Layout }

pub type Catalog { pub readonly by_version: Map<u8, Layout> }
  claim every version, layout in @by_version { layout.version == version }

// Stands in for a layout that's missing, so that a blank or damaged version can be read and mended.
// Its page size isn't the device's, but a write of that one byte can't wrap at any size.
const version_only = Layout.new(0, 1)

pub fn Catalog.new() -> Catalog { Catalog { by_version: Map() } }

pub fn Catalog.has(self, version: u8) -> Bool { @by_version.has(version) }

pub fn Catalog.add(edit self, take layout: Layout) {
  require not @has(layout.version)
  claim @by_version.get((old layout).version) == old layout
  claim every other: u8 {
    other == (old layout).version or @by_version.get(other) == (old @by_version).get(other)
  }

  @by_version[layout.version] = layout
}

pub fn Catalog.layout(self, version: u8) -> read Layout {
  @by_version.get(version) else version_only
}
