import test_tabs { css, open_tab }
import ./player { Ear }
import ./sound/speaker { Speaker }

with test_tabs, Speaker = Ear {}

test "a night's advice states the rule that it brings in" {
  (day, rule) = each(
    ("monday", "They strike together on the sparks and nowhere else"),
    ("wednesday", "press Pencil, try a trick"),
    ("thursday", "a ribbon may come from either half of a reply"),
    ("friday", "The rug hides one bar's sparks, so there they may strike together on any beat."),
    ("saturday", "try a single beat. Press Pencil"),
    ("sunday", "There are six bars and two rugs."),
  )
  expect open_tab("/?week=1&day={day}").has_text(css(".advice"), rule)
}
