// What a caller may ask of insets, and the sizes of inset that this allows.

import ./geometry { Rect, is_at_least }

pub data InsetOptions {
  // The most insets to propose. With 0, every target that isn't framed is dropped.
  limit: Size = 1,
  // An inset's size in pixels. By default, each is a quarter, a sixth or an eighth of the
  // viewport's, whichever drops the least.
  width: F64? = none,
  height: F64? = none,
  // The pixels to leave on both sides of an inset's border.
  padding: F64 = 8,
  // Whether the main view may zoom out to leave a strip for an inset, if that drops less.
  make_room: Bool = false,
  // How many times closer the main view has to get, for it to be worth moving far targets out of it
  // and into insets. It's at least 2, and giving one also turns on make_room.
  gain: F64? = none,
}

pub fn InsetOptions.is_valid(self) -> Bool {
  is_at_least(@padding, 0)
    and is_at_least(@width else 0, 0)
    and is_at_least(@height else 0, 0)
    and is_at_least(@gain else 2, 2)
}

// Whether insets may change the main view's scale.
pub fn InsetOptions.may_zoom(self) -> Bool { @make_room or @gain is not none }

// Returns the sizes to try, from the largest down. As a method, this would be exported to callers.
pub fn inset_sizes(viewport: Rect, options: InsetOptions) -> List<InsetSize> {
  claim not result.is_empty()
  claim every size in result { identical(size.padding, options.padding) }

  var all = [4.0, 6.0, 8.0].map(parts => InsetSize {
    width: options.width else (viewport.width() / parts),
    height: options.height else (viewport.height() / parts),
    padding: options.padding,
  })

  all.dedup()
  all
}

// An inset's size and padding, in pixels.
pub data InsetSize { width: F64, height: F64, padding: F64 }

pub fn InsetSize.outer_width(self) -> F64 { @width + 2 * @padding }
pub fn InsetSize.outer_height(self) -> F64 { @height + 2 * @padding }

// The sizes that one call allows never grow in one direction as they shrink in the other.
pub fn InsetSize.is_larger_than(self, other: InsetSize) -> Bool {
  @width > other.width or @height > other.height
}
