// The page's other tests need a GPU, and are in page/, with a file for each topic.
import test_tabs { open_tab }

with test_tabs

test "a browser with no GPU is told so" {
  expect open_tab("/").is_visible("This page needs WebGPU.")
}
