// Services for tests to generate. Each test says which of their ways it varies.

import ./world { Script }

pub type Id<count> = Int where 0 <= it < count
pub type Ids<count> = List<Id<count>> where it.size <= 2
pub type Millis<most> = Int where 0 <= it <= most

// One of `count` services, none of whose times is over `most` milliseconds.
pub data Service<count, most> {
  needs: Ids<count>,
  takes: Millis<most>,
  is_heedless: Bool,
  asks_at_once: Bool,
  is_tolerant: Bool,
  patience: Millis<most>?,
  hesitates: Millis<most>?,
  lingers: Millis<most>?,
}

// The fields of a script that a test may vary, beside `needs` and `takes`.
pub type Quirk = is_heedless | asks_at_once | is_tolerant | patience | hesitates | lingers

// Which services a starter may ask for. Only with `anywhere` can there be circles.
pub type Reach = anywhere | earlier | later

// Returns scripts that succeed, and have no quirks but these.
pub fn scripts_of<count, most>(
  services: [Service<count, most>],
  reach: Reach,
  quirks: [Quirk],
) -> List<Script> {
  List.filled_by(services.size, id => {
    service = services[id]
    var script = Script {
      needs: within(reach, id, service.needs.map(need => Int(need))),
      takes: 1ms * service.takes,
    }

    for quirk in quirks {
      match quirk {
        :is_heedless => script.is_heedless = service.is_heedless
        :asks_at_once => script.asks_at_once = service.asks_at_once
        :is_tolerant => script.is_tolerant = service.is_tolerant
        :patience => script.patience = time_limit(service.patience)
        :hesitates => script.hesitates = service.hesitates.map(n => 1ms * n)
        :lingers => script.lingers = service.lingers.map(n => 1ms * n)
      }
    }

    script
  })
}

fn within(reach: Reach, id: Int, needs: [Int]) -> List<Int> {
  match reach {
    :anywhere => copy needs
    :earlier => if id == 0 { [] } else { needs.map(need => need % id) }
    :later => needs.filter(need => need > id)
  }
}

pub fn time_limit(millis: Int?) -> Duration { millis.map(n => 1ms * n) else forever }
