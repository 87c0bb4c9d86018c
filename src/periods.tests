import test_tabs
import server/scenarios
import ./people { invited }
import ./main { play }

test "a new book has no holidays" with scenarios, test_tabs {
  play(() => {
    expect invited("ann").open_tab("/").is_visible("No holidays are listed yet.")
  })
}
