// The calls on one connection. Connections share nothing, so each has a switchboard of its own.
import ./call { Call }
import ./history { BadPage }
import ./protocol { CallNumber, Cancel, Error, ErrorCode, Open, Page, Reply, Request }

pub type Switchboard {
  waiting: Map<CallNumber, Call> = Map(),  // the calls that have asked for a page

  // No number is used twice, so a page that comes late can't land in a newer call's history.
  highest_number: Int = 0,
}

pub fn Switchboard.new() -> Switchboard { Switchboard {} }

pub fn Switchboard.handle(edit self, request: Request) -> List<Reply> {
  match request {
    :open(open) => @open(open)
    :page(page) => {
      call = @waiting.swap_remove(page.call)
        else return [@end(page.call, :unknown_call, "that call isn't waiting for a page")]
      @advance(call, page)
    }
    // A call may have ended while its cancel was on the way, and then needs no other ending.
    :cancel(Cancel { call }) => if @waiting.has(call) {
      [@end(call, :canceled, "the call was canceled")]
    } else {
      []
    }
  }
}

// Ends a call with an error, and forgets its history.
pub fn Switchboard.end(edit self, call: CallNumber, code: ErrorCode, message: Str) -> Reply {
  _ = @waiting.swap_remove(call)
  :error(Error { call, code, message })
}

fn Switchboard.open(edit self, open: Open) -> List<Reply> {
  if open.call <= @highest_number {
    return [@end(open.call, :reused_call, "a new call's number has to be over {@highest_number}")]
  }

  @highest_number = open.call
  page = Page {
    call: open.call,
    since: open.since,
    more: open.more,
    transactions: open.transactions,
  }

  @advance(Call.new(open.call, open.today), page)
}

fn Switchboard.advance(edit self, take call: Call, page: Page) -> List<Reply> {
  replies = call.add_page(page) catch BadPage(bad) {
    return [@end(call.number, :bad_page, bad.reason)]
  }

  if replies.last() is some(:need_page(_)) { @waiting[call.number] = call }
  replies
}
