// Renews a writer's claim as they work on its panel.
import editing { Draft }
import /share/panel { Panel }
import /src/panels

// This draws nothing. It renews the claim when it appears, and whenever `work` changes.
pub view ClaimKeeper(strip_id: Text, position: Size, is_mine: Bool, work: Draft<Panel>?) {
  var is_renewal_due = false

  task keep_claim {
    run while is_mine
    restart on work

    @is_renewal_due = true
    renew()
  }

  // Renews the claim at once, and then at most every 3 seconds.
  action renew() {
    skip if running

    while @is_renewal_due {
      @is_renewal_due = false

      // The screen shows if the claim or the strip has gone, so a failure needs no message.
      await Server.panels.renew(strip_id, position) catch error {
        if error.kind is :unreachable | :uncertain { @is_renewal_due = true }
      }

      await sleep(3s)
    }
  }
}
