// How long a step waits for a runner that's away.
import net
import server/scenarios { checkpoint, consistently, heal_network, main_host, peer_address, wait }
import ./scene { commands_run, ordinary, sign_in, with_server }

with scenarios

// Drops the packets to the runner until `heal_network`, as when its machine is off.
fn cut_off_runner() {
  number = peer_address("runner").cut_last(':').1?.to_int() else panic("it has a port")
  main_host().block_port(main_host(), net.Port.of(number) else panic("that's a port"))
}

test "a step fails after about a minute if the runner's machine is silent, and isn't sent later" {
  with_server(() => {
    (root, since) = (sign_in("root"), checkpoint())
    cut_off_runner()
    run = root.schedule([ordinary("a"), ordinary("b")])
    wait(59s)
    expect run.states() == "running pending"
    expect run.reaches("failed canceled", within: 12s)
    heal_network()
    expect consistently(30s, () => commands_run(since) == "")
  })
}
