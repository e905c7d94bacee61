// Counts the images below a folder.
import ./images { ImageName }

// The images below a folder, and below each of its subfolders. A drawer that shows specimens of two
// subfolders is in both, so the total isn't the sum of theirs.
pub type Tally { images: Set<ImageName> = Set(), subfolders: Map<Text, Set<ImageName>> = Map() }
  // The total leaves out no subfolder's image.
  claim every _, below in @subfolders {
    every image in below { @images.has(image) }
  }

pub fn Tally.new() -> Tally { Tally {} }

// Notes that an image shows a specimen that's somewhere below a subfolder.
pub fn Tally.add(edit self, subfolder: Text, image: ImageName) {
  claim @total() == (old self).total() + if (old @images).has(image) { 0 } else { 1 }
  claim every other: Text {
    @images.has(other) == (other == image or (old @images).has(other))
  }

  claim @subfolders.get(subfolder) is some(below) and below.has(image)

  @images.add(image)
  @subfolders.get_or_insert(subfolder, Set()).add(image)
}

pub fn Tally.total(self) -> Size { @images.size }

pub fn Tally.total_of(self, subfolder: Str) -> Size { @subfolders.get(subfolder)?.size else 0 }
