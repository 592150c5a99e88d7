// A guest's room, as the ledger has it. Their colors are in rooms.css.
import icons { Icon }
import ../geometry { Area }
import ../ledger { Entry, Status }
import ../plan { Dish }
import ./svg

pub fn dish_icon(dish: Dish) -> icons.Drawing {
  match dish {
    :soup => icons.soup
    :croissant => icons.croissant
    :cake => icons.cake
    :coffee => icons.coffee
    :pizza => icons.pizza
    :fish => icons.fish
    :ice_cream => icons.ice_cream_bowl
    :martini => icons.martini
  }
}

pub table status_class(status: Status) -> Literal {
  :waiting   => "waiting"
  :served(_) => "served"
  :asleep    => "asleep"
  :woken(_)  => "woken"
}

pub view GuestRoom(entry: Entry, tip: Int?) {
  live room = entry.room

  <g class="room {status_class(entry.status)}" data-room={@room.number}>
    <Patch area={@room.area} class="boards"/>
    <Patch area={@room.rug()} class="rug" rx="5"/>
    <g transform={svg.translate(@room.spot())}>
      <g
        class="upright"
        style.--rug-width="{@room.rug().width()}px"
        style.--rug-height="{@room.rug().height()}px"
      >
        if @room.order is some(dish) {
          <Table dish={dish} is_served={entry.status != :waiting}/>
          if entry.status == :waiting and tip is some(amount) {
            <g class="tip">
              <rect x="-36" y="18" width="72" height="24" rx="12"/>
              <text y="37">"Tip {amount}"</text>
            </g>
          }
        } else {
          <Bed is_woken={entry.status != :asleep}/>
        }
        <text class="number">"{@room.number}"</text>
        <text class="guest">{@room.guest}</text>
      </g>
    </g>
  </g>
}

view Patch(area: Area, ...rect) {
  <rect x={area.left} y={area.top} width={area.width()} height={area.height()} .../>
}

view Table(dish: Dish, is_served: Bool) {
  if not is_served { <circle class="call" r="30"/> }
  <circle class="cloth" r="30"/>
  <circle class="plate" r="23"/>
  <g class="dish" transform="translate(-15 -15)">
    <Icon name={dish_icon(dish)} width="30" height="30"/>
  </g>
  if is_served {
    <g class="stamp">
      <rect x="-36" y="18" width="72" height="21" rx="3"/><text y="33">"SERVED"</text>
    </g>
  }
}

view Bed(is_woken: Bool) {
  <rect class="bed" x="-25" y="-27" width="50" height="66" rx="5"/>
  <rect class="pillow" x="-19" y="-22" width="38" height="22" rx="7"/>
  <circle class="head" cy="-6" r="12"/>
  <path class="nightcap" d="M-12 -9 Q-8 -24 8 -20 L20 -13 L10 -13 L12 -9 Z"/>
  <rect class="quilt" x="-25" y="5" width="50" height="34" rx="4"/>
  if is_woken {
    <path class="face" d="M-8 -8 l5 2 M8 -8 l-5 2 M-4.5 -3.5 v1 M4.5 -3.5 v1 M-3 3 q3 -3 6 0"/>
    <text class="outcry" x="34" y="-12">"!"</text>
    <g class="stamp">
      <rect x="-36" y="18" width="72" height="21" rx="3"/><text y="33">"WOKEN"</text>
    </g>
  } else {
    <path class="face" d="M-8 -4 q2.5 3 5 0 M3 -4 q2.5 3 5 0"/>
    <text class="snore" x="30" y="-10">"z"</text>
    <text class="snore later" x="30" y="-10">"z"</text>
  }
}
