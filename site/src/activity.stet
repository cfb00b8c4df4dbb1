// The server ends a sign-in that goes unused, and then tells the page. This covers what it can't
// do: see a use that sends nothing, or tell a page that has lost its connection.
import web
import ../../share/idle { idle_limit }
import ../../src/account

var uses_reported = 0

// Whether the page has gone unused for too long, and can't ask the server what became of its
// sign-in.
pub var is_cut_off = false

pub action report_use() {
  skip if running

  _ = await Server.account.my_name() catch _ { return }  // Any call will do.
  @uses_reported += 1
  await sleep(10s)
}

pub view CutOffWatch() {
  task watch {
    restart on @uses_reported, Server.session_ended

    @is_cut_off = false
    await sleep(idle_limit)

    // Another tab may be keeping the sign-in alive. Unlike a call, this doesn't count as a use.
    while (await web.send("/healthz", web.Request { timeout: 30s })).status() == 200 {
      await sleep(30s)
    }

    @is_cut_off = true
  }
}
