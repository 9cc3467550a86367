// Searching the bags and the reports for an item.
import sql
import tasks
import server/scenarios { TestClient }
import /src/contents
import /src/main { with_rows, with_server }
import ./helpers {
  Staff, add_entry, admin, bag_body, described, dryer_entry, entry_body, file_report, hire,
  hire_staff, ids, laptop_entry, log_bag, search, stock_all,
}

with main

// Follows `next` until it's null, and returns the ids on each page.
fn pages(client: TestClient, path: Str) -> List<List<Int>> {
  var page = client.get(path)
  var seen: List<List<Int>> = [ids(page)]
  while page.json_at("next") != "null" {
    page = client.get("{path}&after={page.text_at("next")}")
    seen.push(ids(page))
  }

  seen
}

// Starts with this many bags, which have socks unless they have a violin.
fn with_shelf(size: Int, violins: [Int], scene: fn()) {
  shelf: Sql = """
    insert into bag (found_at, place, color, shape, tag, contents, logged_by)
    select now(), 'Belt 4', 'black', 'box', '??????????',
      case when n = any({violins}) then array['violin'] else array['socks'] end, 1
    from generate_series(1, {size}) as n
    """

  with_rows([shelf], scene)
}

test "a bag is found, once, if one of its items has all of the search's words" {
  with_server(() => {
    Staff { handler, supervisor, .. } = hire_staff()
    _ = log_bag(handler, described(["Red Drone", "socks"]))
    _ = log_bag(handler, described(["red scarf", "drone"]))
    _ = log_bag(handler, described(["2 drones, red", "red drone case"]))
    at_desk = bag_body(described(["kettle"])).replace("Belt 4", "Drone desk")
    expect handler.post("/bags", at_desk).status() == 201

    expect ids(search(supervisor, "/bags", "drone")) == [1, 2, 3]
    for item in ["red drones", "three drones in red"] {
      found = search(supervisor, "/bags", item)
      expect ids(found) == [1, 3] and found.json_at("items.1") == supervisor.get("/bags/3").body
    }

    for item in ["dro", "violin"] {
      found = search(supervisor, "/bags", item)
      expect found.status() == 200 and found.body == `{"items":[],"next":null}`
    }
  })
}

test "a search of the reports reads words as matching does" {
  with_server(() => {
    Staff { agent, supervisor, .. } = hire_staff()
    _ = file_report(agent, described(["Café mugs", "iPhone 14"]))
    _ = file_report(agent, described(["عُود", "iPhone 12"]))
    _ = file_report(agent, described(["14 socks"]))
    for client in [agent, supervisor] {
      expect ids(search(client, "/reports", "cafe mug")) == [1]
      expect ids(search(client, "/reports", "عود")) == [2]
      expect ids(search(client, "/reports", "iphone")) == [1, 2]
      expect ids(search(client, "/reports", "iPhone 14")) == [1]
      expect ids(search(client, "/reports", "12 socks")) == [3]
    }

    expect search(agent, "/reports", "mug").json_at("items.0") == agent.get("/reports/1").body
    expect pages(agent, "/reports?item=iphone&limit=1") == [[1], [2]]
    expect agent.post("/reports/1/withdraw", "").status() == 204
    expect pages(agent, "/reports?item=iphone") == [[2]]
    expect pages(agent, "/reports?item=iphone&status=withdrawn") == [[1]]
  })
}

test "a supervisor's search finds an entry's other terms" {
  with_server(() => {
    supervisor =
      stock_all([["laptop"], ["silver MacBook"], ["blowdryer"], ["Dyson hair dryer"]], [["حاسوب"]])
    expect ids(search(supervisor, "/bags", "MacBook")) == [2]
    expect ids(search(supervisor, "/reports", "MacBook")) == []
    expect ids(search(supervisor, "/bags", "hair dryer")) == [4]

    for body in [laptop_entry(), dryer_entry()] { _ = add_entry(supervisor, body) }
    expect ids(search(supervisor, "/bags", "MacBook")) == [1, 2]
    expect ids(search(supervisor, "/reports", "MacBook")) == [1]
    expect ids(search(supervisor, "/bags", "silver laptop")) == [2]
    for item in ["hair dryer", "blowdryer"] {
      expect ids(search(supervisor, "/bags", item)) == [3, 4]
    }

    for item in ["Dyson blowdryer", "dryer"] {
      expect ids(search(supervisor, "/bags", item)) == [4]
    }
  })
}

test "a supervisor's search drops an ignored word" {
  with_server(() => {
    supervisor = stock_all([["6 pcs socks"], ["socks"]], [])
    expect ids(search(supervisor, "/bags", "pcs socks")) == [1]

    _ = add_entry(supervisor, entry_body("ignored", ["pcs"]))
    expect ids(search(supervisor, "/bags", "pcs socks")) == [1, 2]
    expect search(supervisor, "/bags", "pcs").status() == 400
  })
}

// This is one of README.md's limits.
test "a count or a longer term can make a search miss an item that's there" {
  with_server(() => {
    Staff { handler, supervisor, .. } = hire_staff()
    bangle = log_bag(handler, described(["22 karat gold bangle"]))
    dryer = log_bag(handler, described(["hair blow dryer"]))
    expect ids(search(supervisor, "/bags", "gold bangle 22 karat")) == []
    expect ids(search(supervisor, "/bags", "18 karat gold")) == [bangle]
    expect ids(search(supervisor, "/bags", "hair dryer")) == [dryer]

    _ = add_entry(supervisor, dryer_entry())
    expect ids(search(supervisor, "/bags", "hair dryer")) == []
    expect ids(search(handler, "/bags", "hair dryer")) == [dryer]
  })
}

test "a search's limit counts the rows found, and it goes by their status and contents now" {
  with_shelf(250, [1, 120, 121, 240, 250], () => {
    Staff { handler, supervisor, .. } = hire_staff()
    for client in [handler, supervisor] {
      expect pages(client, "/bags?item=violin&limit=2") == [[1, 120], [121, 240], [250]]
    }

    expect supervisor.post("/bags/120/dispose", "").status() == 204
    expect handler.put("/bags/121", bag_body(described(["viola"]))).status() == 204
    for client in [handler, supervisor] {
      expect pages(client, "/bags?item=violin") == [[1, 240, 250]]
      expect pages(client, "/bags?item=violin&status=disposed") == [[120]]
    }
  })
}

test "a search and the whole list take each other's `next`, and end as each should" {
  with_shelf(4, [2, 4], () => {
    handler = hire("hana", :handler)
    after_two = handler.get("/bags?limit=2").text_at("next")
    expect handler.get("/bags?item=violin&limit=1").text_at("next") == after_two
    expect ids(handler.get("/bags?item=socks&after={after_two}")) == [3]
    expect handler.get("/bags?status=released").body == `{"items":[]}`
  })
}

test "a search that's too long or has no words is refused, as is one by the wrong role" {
  with_server(() => {
    Staff { handler, agent, supervisor } = hire_staff()
    for (list, outsider) in [("/bags", agent), ("/reports", handler)] {
      for item in ["", " ", "three", "501", "of the", "a".repeat(81)] {
        expect search(supervisor, list, item).status() == 400
      }

      for letter in ["a", "ع"] {
        expect search(supervisor, list, letter.repeat(80)).status() == 200
      }

      for rest in ["after=1", "limit=0", "limit=101", "status=lost"] {
        expect supervisor.get("{list}?item=oud&{rest}").status() == 400
      }

      for client in [outsider, admin()] {
        for item in ["oud", ""] { expect search(client, list, item).status() == 403 }
      }
    }
  })
}

test "an item is found by a search for it just as it was typed" (text: Text) {
  with_server(() => {
    Staff { handler, supervisor, .. } = hire_staff()
    for body in [dryer_entry(), entry_body("ignored", ["hair"])] { _ = add_entry(supervisor, body) }
    odd = text.first_bytes(60)
    for item in ["{odd}", "hair dryer {odd}", " 50% R&B + 12\" LPs\t#1\n"] {
      logged = handler.post("/bags", bag_body(described([item])))
      if logged.status() == 400 { continue }
      for client in [handler, supervisor] {
        found = search(client, "/bags", item)
        if contents.words_of(item).is_empty() {
          expect found.status() == 400
        } else {
          expect ids(found).has(logged.int_at("id"))
        }
      }
    }
  })
}

// Rows are read 1,000 at a time, so these violins are on both sides of each break.
test "a search's pages are full, and give each row once, wherever they end" {
  violins = [1, 999, 1_000, 1_001, 2_000, 2_001]
  with_shelf(2_002, violins, () => {
    handler = hire("hana", :handler)
    for limit in 1..=7 {
      expect pages(handler, "/bags?item=violin&limit={limit}")
        == violins.chunks(limit).map(page => copy page)
    }
  })
}

test "a search's page is short once it has tried 10,000 rows, and the next goes on from there" {
  set_time_limit(2m)
  with_shelf(10_001, [1, 10_000, 10_001], () => {
    supervisor = hire("sam", :supervisor)
    expect pages(supervisor, "/bags?item=violin") == [[1, 10_000], [10_001]]
    expect pages(supervisor, "/bags?item=oud") == [[], []]

    expect supervisor.post("/bags/2/dispose", "").status() == 204
    expect pages(supervisor, "/bags?item=violin") == [[1, 10_000, 10_001]]
  })
}

test "a search skips no bag when its page's last one is disposed of meanwhile" {
  with_shelf(3, [1, 2, 3], () => {
    Staff { handler, supervisor, .. } = hire_staff()
    (seen, disposal) = simulate(only: [], () => {
      tasks.all(
        () => pages(handler, "/bags?item=violin&limit=1"),
        () => supervisor.post("/bags/1/dispose", ""),
      )
    })

    expect disposal.status() == 204 and (seen == [[1], [2], [3]] or seen == [[2], [3]])
  })
}
