// All that the photographer has entered, and the script that it gives at each site.
import ./camera { Camera }
import ./script { Script }
import ./site { Site }

pub data Plan { sites: List<Site> = [], cameras: List<Camera> = [] }

// It can't be edited, so its scripts are never out of date.
pub type FittedPlan { pub readonly plan: Plan, pub readonly scripts: List<Script> }

pub fn FittedPlan.new(take plan: Plan) -> FittedPlan {
  scripts = plan.sites.map(site => Script.new(plan.cameras, site))
  FittedPlan { plan, scripts }
}
