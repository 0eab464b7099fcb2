// Two laboratory files that have been joined into one, so that a header stands among the rows.
import keys
import server/scenarios
import ./readings { Counts, batch_count, counts, problems, values }
import ./team { import_batch, set_up_granite, with_server }

with scenarios
with keys.Keys, KeyChecks = team.fake_keys()

test "a second header refuses the file, unless it repeats the first" {
  with_server(() => {
    sue = set_up_granite()
    for file in [
      "sample,Au_ppm,Cu_ppm / K1,1,300 / sample,Cu_ppm,Au_ppm / K2,300,1",
      "sample,Zn_ppm / K1,40 / Sample ID,Zn_pct / K2,0.004",
      "sample,Zn_ppm / K1,40 / Zn_ppm,sample / 60,K2",
    ] {
      expect problems(import_batch(sue, "BOTH", file)) == ["3 bad_header -"]
    }

    expect batch_count() == 0 and [1, 2, 3].all(id => values(id).0 == "none")
    expect counts(
      import_batch(sue, "BOTH", "sample,Zn_ppm / K1,40 / sample,Zn_ppm / K2,60 / STD,NSS")
    ) == Counts { added: 2, unknown_lines: [3, 5] }
  })
}
