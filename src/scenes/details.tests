// A report's `detail`, however long it is and whatever is wrong with its text.
import json
import server/scenarios { wait }
import ./support/clients { ring }
import ./support/scene { with_patch_in_pilot, with_rollout, Scene }

with scenarios

// ## Long details

test "a late failure with a long detail takes the patch back" {
  with_patch_in_pilot(scene => {
    expect scene.report_detail("t1", "failed", json.quote("x".repeat(5_000))) == 204
    expect scene.ring() == "test" and scene.action("p1") == ""
    expect scene.result_of("t1", "report.detail") == "x".repeat(500)
    expect scene.events().find("fell_back") is some(i)
      and scene.history().text_at("items.{i}.detail") == "x".repeat(500)
  })
}

test "a detail is never cut inside a character" {
  with_patch_in_pilot(scene => {
    cases = [
      ("x".repeat(498) + "é", "x".repeat(498) + "é"),
      ("x".repeat(499) + "é", "x".repeat(499)),
      ("€".repeat(200), "€".repeat(166)),
    ]

    for (sent, kept) in cases {
      expect scene.report_detail("p1", "failed", json.quote(sent)) == 204
      expect scene.result_of("p1", "report.detail") == kept
    }
  })
}

test "a detail may be null, but not a number, or too large for a request" {
  with_patch_in_pilot(scene => {
    expect scene.report_detail("p1", "failed", "null") == 204
    expect scene.result_of("p1", "standing") == "failed"
    expect scene.result_of("p1", "report.detail") == ""

    expect scene.report_detail("p1", "succeeded", "5") == 400
    expect scene.report_detail("p1", "succeeded", json.quote("x".repeat(70_000))) == 413
    expect scene.result_of("p1", "standing") == "failed"

    expect scene.report_detail("p1", "succeeded", json.quote("x".repeat(60_000))) == 204
    expect scene.ring() == "fleet"
  })
}

// The drawn text comes at the start, across the 500th byte, or in a body of just the largest size.
type Padding = bare | up_to_the_cut | up_to_the_limit
type Output = Text where it.size <= 1_000

test "a report does the same whatever its detail, and as much of that is kept as fits" (
  output: Output,
  padding: Padding,
  is_success: Bool,
) {
  (host, outcome, ring) = if is_success {
    ("p1", "succeeded", "fleet")
  } else {
    ("t1", "failed", "test")
  }

  unpadded = `{"outcome":"","detail":}`.size + outcome.size + json.quote(output).size
  sent = match padding {
    :bare => "{output}"
    :up_to_the_cut => "x".repeat(500 - output.size / 2) + output
    :up_to_the_limit => output + "x".repeat(65_536 - unpadded)
  }

  var kept = ""
  for char in sent.chars {
    if kept.size + char.utf8_size() > 500 { break }
    kept.push_char(char)
  }

  with_patch_in_pilot(scene => {
    expect scene.report_detail(host, outcome, json.quote(sent)) == 204
    expect scene.ring() == ring and scene.result_of(host, "report.detail") == kept
    if padding is :up_to_the_limit {
      expect scene.report_detail(host, outcome, json.quote(sent + "x")) == 413
    }
  })
}

// ## Bad text

// Has a1 send these bytes as its report, waits for the review that follows, and returns the status.
fn Scene.report_bytes(self, body: [u8]) -> Int {
  reply = @agent("a1").call_with_bytes("PUT", "/agent/reports/{@id}", body)
  wait(100ms)
  reply.status()
}

// Returns a report's body, with these bytes between the quotes of its detail.
fn with_raw_detail(outcome: Str, detail: [u8]) -> List<u8> {
  concat([`{"outcome":"`, outcome, `","detail":"`, detail, `"}`])
}

const latin_1_e: [u8] = [0xE9]
const replacement = "\u{FFFD}"

test "a late failure with bad text in its detail takes the patch back, and halts it" {
  detail = each(concat(["caf", latin_1_e]), concat([`caf\udce9`]))
  with_rollout([ring("test", ["a1"], limit: 0), ring("fleet", ["f1"])], scene => {
    scene.succeed(["a1"])
    expect scene.ring() == "fleet"
    expect scene.report_bytes(with_raw_detail("failed", detail)) == 204
    events = scene.events()
    expect events.last_items(2) == ["fell_back", "halted"] and scene.action("f1") == ""
    expect scene.history().text_at("items.{events.size - 2}.detail") == "caf{replacement}"
    expect scene.result_of("a1", "report.detail") == "caf{replacement}"
  })
}

test "bad text is replaced before a detail is cut, and good text is left alone" {
  with_rollout([ring("test", ["a1"]), ring("fleet", ["f1"])], scene => {
    expect scene.report_bytes(with_raw_detail("succeeded", List.filled(600, u8(0xFF)))) == 204
    expect scene.ring() == "fleet"
    expect scene.result_of("a1", "report.detail") == replacement.repeat(166)

    for (sent, kept) in [(`\ud83d\ude00`, "\u{1F600}"), (`\\udce9`, `\udce9`)] {
      expect scene.report_bytes(with_raw_detail("succeeded", sent)) == 204
      expect scene.result_of("a1", "report.detail") == kept
    }
  })
}

// What a detail can be made of. `cut_char` is the first bytes of a four-byte character, and `high`
// and `low` are escapes for the halves of a surrogate pair.
type StrayByte = u8 where it >= 0x80
type Few = Int where 1 <= it <= 3
type Half = Int where 0 <= it <= 0x3FF
type Piece = char(Char) | stray(StrayByte) | cut_char(Few) | high(Half) | low(Half) | backslash_u
type Pieces = List<Piece> where it.size <= 12

// Returns the pieces as they're written in JSON, and the bytes that they stand for.
fn spell(pieces: [Piece]) -> (List<u8>, List<u8>) {
  var sent = List<u8>(), meant = List<u8>()
  for i, piece in pieces {
    match piece {
      :char(char) => {
        quoted = json.quote("{char}")
        sent.extend(quoted[1..quoted.size - 1])
        meant.extend("{char}")
      }
      :stray(byte) => {
        sent.push(byte)
        meant.push(byte)
      }
      :cut_char(size) => {
        sent.extend("\u{1F600}".bytes[..size])
        meant.extend("\u{1F600}".bytes[..size])
      }
      :high(half) => {
        sent.extend("\\u{(0xD800 + half).hex(4)}")
        if pieces.get(i + 1) is not some(:low(_)) { meant.extend(replacement) }
      }
      :low(half) => {
        sent.extend("\\u{(0xDC00 + half).hex(4)}")
        code = if pieces.get(i - 1) is some(:high(first)) {
          0x10000 + first * 0x400 + half
        } else {
          0xFFFD
        }

        meant.extend("{Char.of(u32(code)) else panic("a pair is a character")}")
      }
      :backslash_u => {
        sent.extend(`\\udce9`)
        meant.extend(`\udce9`)
      }
    }
  }

  (sent, meant)
}

test "a report does the same whatever is wrong with its detail's text, and keeps the rest of that" (
  pieces: Pieces,
  padding: Padding,
  is_success: Bool,
) {
  outcome = if is_success { "succeeded" } else { "failed" }
  (sent, meant) = spell(pieces)
  (ahead, behind) = match padding {
    :bare => ("", "")
    :up_to_the_cut => ("x".repeat(500 - meant.size / 2), "")
    :up_to_the_limit => ("", "x".repeat(65_536 - with_raw_detail(outcome, sent).size))
  }

  with_rollout([ring("test", ["a1"], limit: 0), ring("fleet", ["f1"])], scene => {
    expect scene.report_bytes(with_raw_detail(outcome, concat([ahead, sent, behind]))) == 204
    expect scene.action("f1") == if is_success { "install" } else { "" }
    expect scene.status() == if is_success { "running" } else { "halted" }
    expect scene.result_of("a1", "report.detail")
      == concat([ahead, meant, behind]).utf8_lossy().first_bytes(500)
  })
}

test "a report that's bad in any other way is refused, and changes nothing" {
  with_rollout([ring("test", ["a1"], limit: 0), ring("fleet", ["f1"])], scene => {
    scene.succeed(["a1"])
    before = (scene.show().body, scene.history().body, scene.results("").body)
    bodies = [
      concat([`{"outcome":"failed","exit_code":3}`]),
      concat([`{"outcome":"failed","detail":"\udce9","exit_code":3}`]),
      concat(["\u{FEFF}", `{"outcome":"failed"}`]),
      concat(["\u{FEFF}", with_raw_detail("failed", latin_1_e)]),
      concat([`{"outcome":"failed`, latin_1_e, `"}`]),
      concat([`{"outcome":"failed\udce9"}`]),
      concat([`{"outcome":"failed"}`, latin_1_e]),
      concat([`{"outcome":"failed","outcome":"failed"}`]),
      concat([`{"outcome":"failed","detail":"\udce9",}`]),
      concat([`{"outcome":"failed","detail":NaN}`]),
      concat([`{"outcome":"failed"/* why */}`]),
      with_raw_detail("failed", "a line\nthat isn't escaped"),
    ]

    for body in bodies { expect scene.report_bytes(body) == 400 }
    unknown = scene.agent("a1").call_with_bytes("PUT", "/agent/reports/{scene.id}", bodies[0])
    expect unknown.text_at("error") == "unknown_name"
    expect (scene.show().body, scene.history().body, scene.results("").body) == before
  })
}
