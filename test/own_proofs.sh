#!/bin/sh
# A user has to be able to prove the rules on locks and set values for procedures of their own.
set -eu
. test/new_user.inc

readme_example 1 > src/main.stet
cat >> src/main.stet <<'END'

pub fn resize(run: reruns.Run, most: Int, edit rng: random.Rng) -> reruns.Run {
  claim if succeeds { result.get("most houses")?.value == :int(most) }
  claim every name: Text {
    if succeeds and run.get(name)?.is_locked == true { identical(result.get(name), run.get(name)) }
  }

  run.replay([:set("most houses", :int(most))], edit rng, world).run
}
END
passes stet prove
