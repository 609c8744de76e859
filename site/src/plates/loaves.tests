import test_tabs { css }
import ../helpers { open_steady_night }

with test_tabs

test "every loaf is drawn and named" {
  tab = open_steady_night()
  expect tab.count(css(".flock .loaf")) == 24
  expect tab.texts(css(".flock .name"))[..3]
    == ["1. Neat Cottager", "2. Neat Cottager", "3. Morning Goldcrust"]
  expect tab.texts(css(".census li")) == ["24 good"]
}
