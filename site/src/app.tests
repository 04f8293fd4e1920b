// The page as a whole. Its other tests are in page_tests/, which has a file for each subject.
import test_tabs
import ./page_tests/helpers/tabs { open }

with test_tabs

test "nothing that's clicked at random makes the page panic" {
  set_time_limit(8m)
  tab = open()
  tab.run_random_steps(60)
}
