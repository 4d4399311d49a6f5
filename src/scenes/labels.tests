// Listing, forgetting and downloading the labels that were remembered.
import server/scenarios { wait }
import ../main { with_server }
import ./helpers { forget, put_rule, sign_up, sign_up_with, submit, vav_rule }

with scenarios

test "an engineer lists the refused labels, and mends a rule or forgets a label to clear them" {
  with_server(() => {
    ann = sign_up("ann")
    _ = put_rule(ann, "sat", 1, "sat", "sat")
    _ = submit(ann, ["SAT", "Spare", "OAT"])
    wait(1h)
    _ = submit(ann, ["OAT"])
    expect ann.get("/labels").int_at("labels.size") == 3

    first = ann.get("/labels?refused=true&limit=1")
    expect first.text_at("labels.0.label") == "OAT"
    expect first.text_at("labels.0.reason") == "no_match"
    expect first.text_at("labels.0.first_seen").starts_with("2027-03-01T09:")
    second = ann.get("/labels?refused=true&limit=1&from={first.text_at("next")}")
    expect second.text_at("labels.0.label") == "Spare" and not second.body.contains("next")

    _ = put_rule(ann, "oat", 1, "oat", "oat")
    expect ann.post("/labels/forget", `{"labels":["Spare","unknown"]}`).status() == 204
    expect ann.get("/labels?refused=true").int_at("labels.size") == 0
    expect ann.get("/labels").text_at("labels.0.identifier") == "oat"
  })
}

test "a page has 100 labels unless it asks for 1 to 1,000, and only 1,000 are forgotten at once" {
  with_server(() => {
    ann = sign_up_with("ann", vav_rule)
    labels = List.filled_by(1_001, unit => "VAV{unit} Flow")
    _ = submit(ann, labels[..101])
    usual = ann.get("/labels")
    expect usual.int_at("labels.size") == 100 and usual.body.contains(`"next"`)
    largest = ann.get("/labels?limit=1000")
    expect largest.int_at("labels.size") == 101 and not largest.body.contains(`"next"`)
    for limit in [0, 1_001] {
      refused = ann.get("/labels?limit={limit}")
      expect refused.status() == 400 and refused.text_at("field") == "limit"
    }

    expect forget(ann, labels).status() == 400
    expect ann.get("/labels?limit=1000").body == largest.body
  })
}

test "the download has each mapped label once, under today's rules" {
  with_server(() => {
    ann = sign_up("ann")
    expect ann.get("/mapping.csv?exact=true").body == "label,identifier\r\n"

    _ = put_rule(ann, "sat", 1, `ahu {n} sat`, `ahu{n}/sat`)
    _ = put_rule(ann, "rival", 1, "ahu 9 *", "rival")
    _ = submit(ann, ["ahu-03,sat", "AHU9 SAT", "Boiler", "AHU3 SAT", "AHU3 SAT"])
    header_and_ahu3 = "label,identifier\r\nAHU3 SAT,ahu3/sat\r\n"
    quoted = "\"ahu-03,sat\",ahu3/sat\r\n"
    expect ann.get("/mapping.csv?exact=true").body == header_and_ahu3 + quoted

    _ = ann.delete("/rules/rival")
    reply = ann.get("/mapping.csv?exact=true")
    expect reply.body == header_and_ahu3 + "AHU9 SAT,ahu9/sat\r\n" + quoted
    expect reply.header("content-disposition").contains("mapping.csv")
  })
}

test "a label can't run as a formula, unless the exact text is asked for" {
  with_server(() => {
    ann = sign_up("ann")
    _ = put_rule(ann, "all", 1, "*", "any")
    _ = submit(ann, ["=SUM(A1)"])
    expect ann.get("/mapping.csv").body.contains("'=SUM(A1)")
    expect ann.get("/mapping.csv?exact=true").body == "label,identifier\r\n=SUM(A1),any\r\n"
  })
}

test "the download for a spreadsheet has a byte order mark, and can put a ' inside a label" {
  with_server(() => {
    ann = sign_up_with("ann", vav_rule)
    _ = submit(ann, ["VAV7;-Flow", "VAV7 Flow"])
    first_lines = "label,identifier\r\nVAV7 Flow,vav7/flow\r\n"
    expect ann.get("/mapping.csv").body == "\u{feff}{first_lines}\"VAV7;'-Flow\",\"vav7/flow\"\r\n"
    expect ann.get("/mapping.csv?exact=true").body == "{first_lines}VAV7;-Flow,vav7/flow\r\n"
  })
}
