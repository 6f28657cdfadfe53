import test_tabs { BrowserTab, open_blank_tab }

// Whether the whole height of something shows in the box that it scrolls in.
pub fn is_in_sight(tab: BrowserTab, target: Str, within: Str) -> Bool {
  (part, frame) = (tab.bounding_box(target), tab.bounding_box(within))
  frame.y <= part.y and part.y + part.height <= frame.y + frame.height
}

// The world runs, but nothing is drawn.
pub fn open_running(width: Int, height: Int) -> BrowserTab {
  tab = open_blank_tab()
  tab.add_gpu()
  tab.set_gpu_drawing(false)
  if width < 720 { tab.add_touch_screen() }
  tab.resize(width, height)
  tab.set_frame_rate(4)
  tab.visit("/")
  tab
}
