// The house, cut away and seen as if by a thermal camera. A pipe is as thick as the water in it.
import ../overview { Line }
import ../pipes
import ../radiator { Floor }
import ../reading { degrees }
import ../thermal
import ./panel_art { PanelArt, half_width }

// Each scene is drawn far wider than its room, which crops it, so that the pipes always join up.
const reach = 2000

// The rooms are buttons if `is_pickable`. `current` is the one that the fitter is working on.
pub view House(lines: List<Line>, current: Size? = none, is_pickable: Bool = false, on.pick: Size) {
  live floors = lines.map(line => line.radiator.floor)
  live flows = lines.filter_map(line => line.litres)
  live top = @floors.map(floor => Int(floor)).max() else 0
  live columns = Floor.all.map(floor => @floors.count(it => it == floor)).max() else 0

  // The thickness of a pipe with this much water in it, or none if the flows aren't known.
  fn bore(litres: F64) -> F64? {
    if @flows.is_empty() { none } else { 1.0 + 8.0 * (litres / @flows.sum()).sqrt() }
  }

  fn main_to(at: Size) -> F64? {
    if @flows.is_empty() { none } else { bore(pipes.carried_to(at, @floors, @flows)) }
  }

  fn riser_to(level: Int) -> F64? {
    bore(pipes.carried_up_to(try Floor.all.get(level), @floors, @flows))
  }

  <figure class="night">
    <div class="scroller">
      <div class="house" style.--columns="{max(@columns, 2)}">
        <svg class="roof" viewBox="0 0 100 20" preserveAspectRatio="none" aria-hidden="true">
          <path class="chimney" d="M14 16V3h5v13z"/>
          <path class="slates" d="M0 20 9 7h82l9 13z"/>
          <path
            class="snow"
            d="M7.2 9.6 9 7h82l1.8 2.6q-9 2.4-20 .4t-24 .6-22-.4-19.6-.6zM13.5 3.4V2h6v1.4z"
          />
        </svg>
        for floor in reverse Floor.all if Int(floor) <= @top {
          rooms = lines.filter(line => line.radiator.floor == floor)
          <div class="storey" role="group" aria-label={floor.label}>
            <Riser
              floor={floor}
              is_top={Int(floor) == @top}
              below={riser_to(Int(floor))}
              along={bore(rooms.sum(line => line.litres else 0.0))}
              above={riser_to(Int(floor) + 1)}
            />
            if rooms.is_empty() { <div class="room bare">"No radiators"</div> }
            for place, line in rooms {
              next = rooms.get(place + 1)
              <div
                class="room"
                class.current={line.at == current}
                class.is-read={line.reading is not none}
                style.--glow="{line.reading.map(thermal.glow) else 0}%"
              >
                <Caption line={line}/>
                <Scene
                  line={line}
                  is_last={next is none}
                  before={main_to(line.at)}
                  after={main_to(next?.at else line.at)}
                />
                if is_pickable {
                  <button
                    class="plain cover"
                    aria-label="Go to {line.radiator.name}"
                    on.click={on.pick(line.at)}
                  ></button>
                }
              </div>
            }
          </div>
        }
      </div>
    </div>
    <figcaption>
      <span class="scale">"20°" <span class="colors"></span> "70°"</span>
      if is_pickable { <span>"Pick a room to read it, or to correct it"</span> }
      if not @flows.is_empty() { <span>"Thicker pipes carry more water"</span> }
    </figcaption>
  </figure>
}

view Caption(line: Line) {
  <div class="caption">
    <b>{line.radiator.name}</b>
    if line.reading is some(reading) {
      <span class="figures">"{degrees(reading.flow)}° → {degrees(reading.back)}°"</span>
    } else {
      <span class="figures unread">"not read"</span>
    }
    if line.suspicion is some(fault) { <span class="flag">"{fault.label}?"</span> }
  </div>
}

view Scene(line: Line, is_last: Bool, before: F64?, after: F64?) {
  side = half_width(line.radiator.kind) + 6.0
  valve = line.radiator.valve

  <svg
    class="scene"
    viewBox="{-reach} 0 {2 * reach} 108"
    preserveAspectRatio="xMidYMax slice"
    aria-hidden="true"
  >
    <path class="void" d="M{-reach} 78H{reach}v30H{-reach}z"/>
    <g class="back">
      <Pipe from={F64(-reach)} to={side} y={100} bore={before}/>
      if not is_last {
        <Pipe from={side} to={F64(reach)} y={100} bore={after}/>
      }
      <path class="tail" d="M{side} 100V59h-7"/>
    </g>
    <g class="flow-pipe">
      <Pipe from={F64(-reach)} to={-side} y={88} bore={before}/>
      if not is_last {
        <Pipe from={-side} to={F64(reach)} y={88} bore={after}/>
      }
      <path class="tail" d="M{-side} 88V59h7"/>
    </g>
    <PanelArt kind={line.radiator.kind} reading={line.reading}/>
    <rect class="head" x={-side - 4.0} y="43" width="8" height="13" rx="3"/>

    // The lockshield's spindle stands higher the further it's open.
    <rect
      class="lockshield"
      x={side - 3.5}
      y={54 - 8 * valve.open / valve.travel}
      width="7"
      height="5"
      rx="1.5"
    />
    <path class="spindle" d="M{side} 57v{-8 * valve.open / valve.travel}"/>
  </svg>
}

view Pipe(from: F64, to: F64, y: Int, bore: F64?) {
  <path class="main" d="M{from} {y}H{to}" stroke-width={width_of(bore)}/>
  if bore is not none { <path class="water" d="M{from} {y}H{to}"/> }
}

// The pipes at the end of a floor. They come up from `below`, and go `along` it and on `above`.
view Riser(floor: Floor, is_top: Bool, below: F64?, along: F64?, above: F64?) {
  is_ground = floor == :ground

  <div class="riser">
    <svg class="scene" viewBox="0 0 52 108" aria-hidden="true">
      <path class="void" d="M0 78h52v30H0z"/>
      for (x, y) in [(19, 100), (33, 88)] key x {
        // On the ground floor, the pipes meet behind the boiler.
        tee = if is_ground { 30 } else { y }
        <g class={if y == 100 { "back" } else { "flow-pipe" }}>
          <path class="main" d="M52 {y}H{x}V{tee}" stroke-width={width_of(along)}/>
          if not is_ground {
            <path class="main" d="M{x} 108V{tee}" stroke-width={width_of(below)}/>
          }
          if not is_top {
            <path class="main" d="M{x} {tee}V{-reach}" stroke-width={width_of(above)}/>
          }
        </g>
      }
      if is_ground {
        <rect class="boiler" x="7" y="4" width="38" height="54" rx="5"/>
        <rect class="window" x="16" y="24" width="20" height="24" rx="4"/>
        <path class="flame" d="M26 27c1 5 6 7 6 12a6 6 0 0 1-12 0c0-4 5-6 6-12z"/>
      }
    </svg>
  </div>
}

fn width_of(bore: F64?) -> F64 { (bore else 4.0).round_to(1) }
