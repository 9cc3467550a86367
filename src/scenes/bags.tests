// Logging and correcting bags.
import time
import /src/main { with_server }
import ./helpers { bag_body, described, hire, log_bag }

with main

test "a handler logs a bag and corrects it, and a supervisor reads it" {
  with_server(() => {
    (handler, supervisor) = (hire("hana", :handler), hire("sam", :supervisor))
    id = log_bag(handler, described(["Oud", `12" record, {signed}`], tag: "0176????5?"))
    expect supervisor.get("/bags/{id}").text_at("description.contents.1") == `12" record, {signed}`

    corrected = described(["عود"], "navy", "0176????6?")
    expect handler.put("/bags/{id}", bag_body(corrected, "2027-02-28T23:00:00+04:00")).status()
      == 204
    listed = handler.get("/bags")
    expect listed.int_at("items.size") == 1 and listed.json_at("items.0.description") == corrected
    expect listed.text_at("items.0.found_at") == "2027-02-28T19:00:00.000Z"
    expect handler.get("/bags?status=released").int_at("items.size") == 0
    expect handler.get("/bags/99").status() == 404
    expect handler.put("/bags/99", bag_body(corrected)).status() == 404
  })
}

test "a bag that makes no sense is refused, whether it's new or corrected" {
  with_server(() => {
    handler = hire("hana", :handler)
    id = log_bag(handler, described([]))
    for body in [
      bag_body(described([], tag: "3456")),
      bag_body(described([], color: "blackish")),
      bag_body(described([" "])),
      bag_body(described(["a\u{0}b"])),
      bag_body(described(List.filled(51, "socks"))),
      bag_body(described([]), "2027-03-01T10:00:00Z"),
      bag_body(described([]), "0000-01-01T00:00:00Z"),
      bag_body(described([]), "2027-02-28T20:00:00"),
    ] {
      expect handler.post("/bags", body).status() == 400
      expect handler.put("/bags/{id}", body).status() == 400
    }
  })
}

test "a handler's clock may be four minutes ahead, but not six" {
  (ahead, status) = each((4m, 201), (6m, 400))
  with_server(() => {
    handler = hire("hana", :handler)
    body = bag_body(described([]), time.format(Clock.now() + ahead))
    expect handler.post("/bags", body).status() == status
  })
}

test "a retry doesn't log a bag twice, even if a reply is lost" {
  with_server(() => {
    handler = hire("hana", :handler).with_header("idempotency-key", "k")
    _ = simulate(only: [:lost_reply], () => handler.post("/bags", bag_body(described([]))))
    expect handler.post("/bags", bag_body(described([]))).status() == 201
    expect handler.get("/bags").int_at("items.size") == 1
  })
}

test "an agent can't reach the bags" {
  with_server(() => {
    id = log_bag(hire("hana", :handler), described(["saxophone"]))
    agent = hire("ali", :agent)
    for path in ["/bags", "/bags/{id}", "/bags/99"] { expect agent.get(path).status() == 403 }
    expect agent.post("/bags", bag_body(described([]))).status() == 403
    expect agent.put("/bags/{id}", bag_body(described([]))).status() == 403
  })
}
