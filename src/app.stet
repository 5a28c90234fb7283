// The state of the interface, and what the user can do to it. It uses no ports.
import ./site { Site }

pub data App {
  sites: List<Site> = [],
  // The site that the script is fitted to.
  site_index: Size = 0,
}
