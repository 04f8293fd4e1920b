// The tools that a person can choose, and the brush that the spades share.
import icons
import ./rules/tools { Spade }

// They're in the toolbar's order. `shortcut` is the key that chooses one.
pub table Tool | title: Str | shortcut: Str | spade: Spade? | icon: icons.Drawing | tip: Str {
  rain         | "Rain"     | "1"           | none          | icons.cloud_rain    | "Drag a cloud, or press the map to call the nearest one"
  dig          | "Dig"      | "2"           | :dig          | icons.shovel        | "Hold to dig earth into the barrow"
  heap         | "Heap"     | "3"           | :heap         | icons.mountain      | "Hold to tip earth out of the barrow"
  push         | "Push"     | "4"           | :push         | icons.hand          | "Drag to plow the earth along"
  smooth       | "Smooth"   | "5"           | :smooth       | icons.blend         | "Hold to even out the ground"
  restore      | "Restore"  | "6"           | :restore      | icons.eraser        | "Hold to put the ground back as the map began"
}

pub const smallest_brush = 2
pub const largest_brush = 9

pub type BrushRadius = Int where smallest_brush <= it <= largest_brush
