import test_tabs { BrowserTab, open_blank_tab }

// The world runs, but nothing is drawn.
pub fn open_running(width: Int, height: Int) -> BrowserTab {
  tab = open_blank_tab()
  tab.add_gpu()
  tab.set_gpu_drawing(false)
  if width < 720 { tab.add_touch_screen() }
  tab.resize(width, height)
  tab.set_frame_rate(4)
  tab.visit("/")
  tab
}
