// Why a request didn't get its service.

pub type Error =
  // No service has this number.
  | unknown(Int)
  // The request would have closed this circle, in which each service waits for the next. It begins
  // and ends with the one that asked.
  | circle(List<Int>)
  // This service's starter failed, for this reason. It may be one that the requested service needs.
  | failed(Int, Text)
  // A panic or a limit stopped this service's starter.
  | crashed(Int)
  // A restart, a stop or a shutdown would wait for the caller's own handle to this service.
  | holding(Int)
  | shut_down
  // The caller was canceled, or passed its deadline, or a limit cut its warm-up short.
  | canceled

pub Error is Shown {
  fn text(self) -> Text {
    match self {
      :unknown(id) => "there is no service {id}"
      :circle(ids) => "services wait in a circle: {ids.map(id => "{id}").join(" -> ")}"
      :failed(id, reason) => "service {id} failed to start: {reason}"
      :crashed(id) => "service {id} crashed while it was starting"
      :holding(id) => "the caller would wait for its own handle to service {id}"
      :shut_down => "the registry has shut down"
      :canceled => "the request was canceled or ran out of time"
    }
  }
}
