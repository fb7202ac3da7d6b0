import ../rules/square { Square }
import ./cat { Cat }
import ./fittings { Basket, Counter, Cubbyhole, Plate }
import ./pieces { Pair, Toast, Utensil }

// Draws whatever is in a square. Cupboards turn with the room, but everything else is turned by
// `tilt` degrees, which is how cats keep their feet down, and toast its butter.
pub view Thing(square: Square, tilt: F64 = 0.0, is_alarmed: Bool = false, style: Int = 0) {
  match square {
    :counter => <Counter style={style}/>
    :basket(_) => <Cubbyhole is_for_cat={true}/>
    :plate(_) => <Cubbyhole is_for_cat={false}/>
    else => {}
  }
  <g transform="rotate({tilt.to_fixed(1)})">
    <g class="body" class.landed={square is :loose(_) and not is_alarmed}>
      match square {
        :loose(:cat(number)) => <Cat
          number={number}
          mood={if is_alarmed { :startled } else { :calm }}
        />
        :loose(:toast(_)) => <Toast is_worried={is_alarmed}/>
        :loose(:utensil(number)) => <Utensil number={number}/>
        :pair(cat, _) => <Pair cat={cat}/>
        :basket(cat) => <Basket cat={cat}/>
        :plate(toast) => <Plate is_served={toast is not none}/>
        :empty | :wall | :counter => {}
      }
    </g>
  </g>
}

// A thing by itself, to go beside words that name it.
pub view Badge(square: Square) {
  <svg class="art" viewBox="-52 -52 104 104" aria-hidden="true"><Thing square={square}/></svg>
}
