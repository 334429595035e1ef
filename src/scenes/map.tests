// How the stores' names are drawn.
import test_tabs { BrowserTab, css }
import server/scenarios
import ../main { play }
import ../stores { StoreForm }
import ./studio { open_studio }

with scenarios, test_tabs

const name_on_map = ".box text:not(.price)"

test "the map tells apart two stores whose names begin alike" {
  play(() => {
    mara = open_studio().mara
    for name in ["Amazon Kindle US", "Amazon Kindle UK"] {
      _ = mara.send(Server.stores.add(StoreForm { name, base_percent: 35 }))
    }

    tab = mara.open_tab("/stores")
    expect tab.texts(css(name_on_map))[5..] == ["Amazon Kindle US", "Amazon Kindle UK"]
  })
}
