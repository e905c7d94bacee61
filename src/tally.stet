// Counts the images below a folder.
import ./images { ImageName }

// The images below a folder, and below each of its subfolders. A drawer that shows specimens of two
// subfolders is in both, so the total isn't the sum of theirs.
pub type Tally { images: Set<ImageName> = Set(), subfolders: Map<Text, Set<ImageName>> = Map() }
  // The total leaves out no subfolder's image.
  claim every _, below in @subfolders {
    every image in below { @images.has(image) }
  }
  // And it has no others.
  claim every image in @images {
    any name: Text { @subfolders.get(name) is some(below) and below.has(image) }
  }
  // No subfolder is empty.
  claim every _, below in @subfolders {
    any image: ImageName { below.has(image) }
  }

pub fn Tally.new() -> Tally { Tally {} }

// Whether `total` is the number of different images that pass.
pub spec fn is_count(total: Int, passes: fn(ImageName) -> Bool) -> Bool {
  any images: List<ImageName> { images.size == total and lists_once(images, passes) }
}

pub spec fn lists_once(images: [ImageName], passes: fn(ImageName) -> Bool) -> Bool {
  images.all_distinct(image => image)
    and every image: ImageName { images.has(image) == passes(image) }
}

pub proof fn counts(images: List<ImageName>, passes: fn(ImageName) -> Bool) {
  require lists_once(images, passes), images.size <= 1 << 48
  claim is_count(images.size, passes)
}

pub proof fn same_count(
  one: Int,
  passes: fn(ImageName) -> Bool,
  other: Int,
  also_passes: fn(ImageName) -> Bool,
) {
  require is_count(one, passes), is_count(other, also_passes)
  require every image: ImageName { passes(image) == also_passes(image) }
  claim one == other

  prove every these: List<ImageName> {
    every those: List<ImageName> {
      if lists_once(these, passes) and lists_once(those, also_passes) { these.size == those.size }
    }
  } by {
    pigeonhole(these, image => image, those)
    pigeonhole(those, image => image, these)
  }
}

pub spec fn Tally.has_in(self, subfolder: Text, image: ImageName) -> Bool {
  @subfolders.get(subfolder) is some(below) and below.has(image)
}

// Notes that an image shows a specimen that's somewhere below a subfolder.
pub fn Tally.add(edit self, subfolder: Text, image: ImageName) {
  claim @total() == (old self).total() + if (old @images).has(image) { 0 } else { 1 }
  claim every other: Text {
    @images.has(other) == (other == image or (old @images).has(other))
  }

  claim @subfolders.get(subfolder) is some(below) and below.has(image)
  claim every name: Text {
    every other: ImageName {
      @has_in(name, other)
        == ((name == subfolder and other == image) or (old self).has_in(name, other))
    }
  }

  @images.add(image)
  @subfolders.get_or_insert(subfolder, Set()).add(image)
}

pub fn Tally.add_all(edit self, subfolder: Text, images: [ImageName]) {
  claim every name: Text {
    every image: ImageName {
      @has_in(name, image)
        == ((name == subfolder and images.has(image)) or (old self).has_in(name, image))
    }
  }

  for image in images { @add(subfolder, image) }
}

pub fn Tally.total(self) -> Size {
  claim is_count(result, image => any name: Text { @has_in(name, image) })

  proof counts(@images.keys(), image => any name: Text { @has_in(name, image) })
  @images.size
}

pub fn Tally.total_of(self, subfolder: Text) -> Size {
  claim is_count(result, image => @has_in(subfolder, image))

  spec below = @subfolders.get(subfolder) else Set()
  proof counts(below.keys(), image => @has_in(subfolder, image))
  @subfolders.get(subfolder)?.size else 0
}

// Returns the subfolders that have an image.
pub fn Tally.subfolder_names(self) -> List<Text> {
  claim every name: Text {
    result.has(name) == any image: ImageName { @has_in(name, image) }
  }

  @subfolders.keys()
}
