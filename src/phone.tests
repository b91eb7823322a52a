// What fits on a phone's screen. These run in Chromium, since they need a layout.
import test_tabs { css }
import server/scenarios
import ./main { play }
import ./wharf { arrives, space_to }

with scenarios, test_tabs

test "a long destination fits in its offer's heading" {
  play(() => {
    (ann, bo) = (arrives("ann"), arrives("bo"))
    id = ann.posts(1_000, [bo], space_to("Berbera/Bosaso/Mogadishu/Kismayo/Mombasa/Zanzibar"))
    tab = bo.client.open_tab("/offers/{id}")
    tab.resize(390, 800)
    expect not tab.overflows_horizontally(css("h1, html"))
  })
}
