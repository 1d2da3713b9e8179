// Does to generated texts what editors and people do to files. No assignment may be lost unnoticed.

import ./samples { samples }
import /namelist { parse }
import /src/refusal { Refusal }

test "an assignment that has lost its group is refused" (seed: u64, is_pasted: Bool) {
  for sample in samples(seed) {
    start = sample.assignments.last()?.position else continue
    lines = sample.text.split('\n').list()
    stray = lines[start.line - 1..].join("\n")[start.column - 1..]
    text = stray.replace(" =", if is_pasted { "\u{a0}=" } else { " =" })
    expect parse(text, sample.declared) fails Refusal { problem: :bad_syntax, .. }
  }
}
