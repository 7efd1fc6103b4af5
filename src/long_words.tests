// A title, a note or a name wraps, even if it has no spaces. These need Chromium.
import test_tabs { css }
import server/scenarios
import ./main { play }
import ./planning { district }

test "a title with no spaces doesn't widen a tour's page" with scenarios, test_tabs {
  play(() => {
    here = district()
    var plan = here.short_plan()
    plan.details.title = "Muster_AlderDowns_BoreCreek_Coolibah_March_2027"
    tab = here.ann.open_tab("/tours/{here.open(plan)}")
    tab.resize(390, 800)
    expect not tab.overflows_horizontally(css("html"))
  })
}
