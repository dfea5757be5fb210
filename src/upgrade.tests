// Starts this release on data that an earlier one saved.
import server/scenarios
import ./main
import ./scenes { Bank, column, signed_in }

with scenarios

// The release before verdicts saved these in a scene, with the history in `scenes.with_sample`.
const saved_files = embed "../test/before_verdicts/"

fn with_earlier_sample(scene: fn(Bank)) {
  paths = saved_files.map(file => "data/{file.0}")
  files = List.filled_by(paths.size, i => (paths[i][..], saved_files[i].1))
  scenarios.run(main.main, files: files, () => {
    (adviser, client) = (signed_in("ann"), signed_in("cy"))
    id = client.get("/conversations").text_at("items.0.id")
    scene(Bank { admin: signed_in("admin"), reviewer: signed_in("rita"), adviser, client, id })
  })
}

test "a sample from an earlier release starts open, and can be reviewed to its end" {
  with_earlier_sample(bank => {
    expect column(bank.reviewer.get("/samples?open=true"), "number") == "1"
    expect bank.counts() == [2, 0, 0]
    bank.advise(["Hello", "Hello", "Hello"])
    _ = bank.reviewer.post("/samples", "")

    first = bank.reviewer.get("/picks?limit=2")
    expect column(first, "sample") == "1, 1" and column(first, "place") == "0, 1"
    for place in [1, 0] { expect bank.fail_place(place).status() == 201 }
    second = bank.reviewer.get("/picks?limit=2&from={first.text_at("next")}")
    expect column(second, "sample") == "2, 2" and column(second, "place") == "0, 1"
    for place in [0, 1] { expect bank.pass_place(place, sample: 2).status() == 201 }
    third = bank.reviewer.get("/picks?limit=2&from={second.text_at("next")}")
    expect column(third, "sample") == "2" and column(third, "place") == "2"
    expect third.json_at("next") == "null" and bank.pass_place(2, sample: 2).status() == 201

    expect column(bank.reviewer.get("/findings"), "message.number") == "4, 3"
    expect bank.close(2).status() == 200
    expect column(bank.reviewer.get("/samples?open=true"), "number") == "1"

    expect bank.correct(3).int_at("number") == 8 and bank.approve(8).status() == 200
    expect bank.messages(bank.client).int_at("items.1.corrected_by") == 7
    expect bank.waive(4).status() == 200 and bank.close().status() == 200
  })
}

test "messages from an earlier release have no quote, and can be replied to" {
  with_earlier_sample(bank => {
    for person in [bank.client, bank.adviser] { expect not bank.messages(person).contains("quote") }
    expect bank.reply(bank.client, "Really?", 2).json_at("quote")
      == `{"position":2,"from":"adviser","text":"You cannot lose."}`
    expect bank.reply(bank.adviser, "Mostly", 2).json_at("quote")
      == `{"number":2,"from":"client","text":"Is it safe?"}`
  })
}
