// A made-up museum's site, with the clutter of two redesigns, for trying the register out.
import ./paste { Lists }
import ./site { Site }

pub const domain = "harbormuseum.example"

const pages = """
  / Harbor Museum
  /about About the museum
  /about/contact Contact us
  /about/jobs Work with us
  /collection The collection
  /collection/figureheads Figureheads
  /collection/lighthouse-lens The lighthouse lens
  /collection/ship-models Ship models
  /events What's on
  /events/lantern-night Lantern night
  /events/summer-fair-2024 Summer fair 2024
  /events/summer-fair-2027 Summer fair 2027
  /events/whale-songs Whale songs
  /learn Learning
  /learn/family-trail Family trail
  /learn/school-visits School visits
  /support Support us
  /support/donate Donate
  /support/membership Become a member
  /visit Plan your visit
  /visit/access Accessibility
  /visit/getting-here Getting here
  /visit/opening-hours Opening hours
  /visit/parking Parking
  /visit/tickets Tickets and prices
  """

const redirects = """
  /hours.html /info/hours
  /info/hours /visiting/hours
  /visiting/hours /visit/opening-hours
  /open /info/hours
  /visiting /visit
  /education /schools
  /schools /learn/school-visits
  /fair /events/summer-fair-2024
  /trail /learn/family-trail
  /lens /collection/lighthouse-lens
  /join /friends/membership
  /friends /support
  /models.html /exhibits/model-ships
  /shop https://harbor-gifts.example/
  """

const links = """
  / /visit
  / /events
  / /collection
  / /learn
  / /about
  / /friends
  / /shop
  /about /about/contact
  /about /about/jobs
  /about/contact /hours.html
  /collection /collection/figureheads
  /collection /collection/lighthouse-lens
  /collection /collection/ship-models
  /events /events/lantern-night
  /events /events/summer-fair-2027
  /events /events/whale-songs
  /events /events/pirate-week
  /events/lantern-night /visit/tikets
  /events/summer-fair-2027 /visit/tikets
  /learn /learn/family-trail
  /learn /education
  /learn/family-trail /exhibits/model-ships
  /support /support/donate
  /support /friends/membership
  /visit /visit/access
  /visit /visit/getting-here
  /visit /visit/opening-hours
  /visit /visit/tickets
  /visit/getting-here /visit/parking
  """

const printed = """
  /open Sign on the harbor gate
  /fair Tote bags from 2024
  /trail Family trail leaflet
  /lens QR code in gallery 2
  /join Back of every ticket
  """

pub fn museum() -> Site {
  paste.read(Site(domain), Lists { pages, redirects, links, printed }).site
}

expect paste.read(Site(domain), Lists { pages, redirects, links, printed }).remarks.is_empty()
