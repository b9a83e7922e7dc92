// The whole site at a glance, with a dot for each address.
import ../navigation
import ../register
import ../rules/grouping

const max_groups = 15

// A group has its worst addresses first, so those are the last to be left off.
const max_dots = 40

pub view AddressMap() {
  <ul class="address-map" aria-label="Addresses by section">
    for group in grouping.group_routes(register.survey.routes, max_groups) {
      <li>
        <span class="address muted">{group.name}</span>
        <div class="dots">
          for route in group.routes[..min(group.routes.size, max_dots)] key route.start {
            <a
              class="dot is-{route.outcome.name}"
              href={navigation.trace_link(route.start)}
              data-tip="{route.start}"
              aria-label="{route.start}: {route.outcome.label}"
              tabindex="-1"
            ></a>
          }
          if group.routes.size > max_dots {
            <small class="muted">"+{group.routes.size - max_dots}"</small>
          }
        </div>
      </li>
    }
  </ul>
  <small class="muted">"Each dot is an address. Open one to trace its journey."</small>
}
