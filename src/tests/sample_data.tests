// The command's --samples and --data.
import server/scenarios { CommandResult, run_command, write_file }
import ../main { run_scenario, with_tool }
import ../shared/cluster { Code }
import ../shared/erasure
import ./inputs { six_racks }

const one_repair = "{six_racks}; code 2 1; limit 1; stripe a b c; at 0 fail c"
const all_zeros = "triage: --data is all zeros, so it would check nothing\n"

test "checks as many repairs as it's asked to, on the bytes of a file" with scenarios {
  with_tool(() => {
    write_file("photo", "some real bytes")
    expect run_command("--samples 3 --data photo cluster events").stdout
      .ends_with("sample rebuilds: 3 of 3 matched, on 4-byte shards\n")

    write_file("empty", "")
    refusal = "triage: --data is empty, so it would check nothing\n"
    expect run_command("--data empty cluster") == CommandResult { exit_code: 2, stderr: refusal }
  })
}

test "refuses --data that's all zeros, but not if one byte isn't" with scenarios {
  stdout = """
    tick 0 stripe 0 margin 0 shard 2 to d from a:0 b:1
    stripes: 1, of which 0 lost and 0 stuck
    repairs: 1, the last in tick 0
    transfers: 2, against 2 without combining
    margin  most stripes  ticks at risk  stripe-ticks
         0             1              1             1
       any             1              1             1
    sample rebuilds: 1 of 1 matched, on 4-byte shards

    """

  with_tool(() => {
    write_file("zeros", List.filled(8, u8(0)))
    expect run_scenario("--data zeros", one_repair)
      == CommandResult { exit_code: 2, stderr: all_zeros }

    write_file("nearly", List.filled(7, u8(0)) + ['x'])
    expect run_scenario("--plan --data nearly", one_repair) == CommandResult { stdout }
  })
}

// A rebuild that ignored its helpers would give zeros, which only a shard of zeros matches.
test "--data is accepted exactly when a wrong rebuild could show on it" with scenarios {
  (size, byte) = (each(1, 2, 7, 64, 4097), u8(each(0, 1, 255)))
  var contents = List.filled(size, u8(0))
  contents[each(0, size / 2, size - 1)] = byte
  shards = erasure.encode(Code { data_shards: 2, width: 3 }, contents)
  would_show = shards.any(shard => shard != List.filled(shard.size, u8(0)))

  // The limit would be warned of, if the run weren't refused.
  input = "{six_racks}; code 2 1; limit 2; stripe a b c; at 0 fail c"
  with_tool(() => {
    write_file("sample", contents)
    run = run_scenario("--data sample", input)
    if would_show {
      expect run.exit_code == 0 and run.stdout.contains("1 of 1 matched")
    } else {
      expect run == CommandResult { exit_code: 2, stderr: all_zeros }
    }
  })
}
