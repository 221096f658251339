// What a trader thinks turnips are worth, and the only two things that change it.
import json { Json }
import ./goods { Season }
import ./signal { Digit, Signal }

pub table News | season: Season | shift: Int | headline: Str {
  frost        | :spring        | 3          | "Late frost flattens the spring crop"
  duchess      | :spring        | 2          | "Duchess seen enjoying a spring turnip"
  glut         | :spring        | -3         | "Spring turnips “coming up through the floor”"
  radishes     | :spring        | -2         | "Young people now prefer radishes"
  goats        | :autumn        | 3          | "Goats loose in the autumn fields"
  lanterns     | :autumn        | 2          | "Every child to carve an autumn lantern"
  barge        | :autumn        | -3         | "Lost barge of autumn turnips turns up"
  pumpkin      | :autumn        | -2         | "Autumn cooks discover the pumpkin"
  navy         | :winter        | 3          | "Navy orders winter turnips, won’t say why"
  baldness     | :winter        | 2          | "Winter turnips said to cure baldness"
  cellar       | :winter        | -3         | "Bishop’s cellar found full of winter turnips"
  sheep        | :winter        | -2         | "Even sheep tired of winter turnips"
}

pub News is Json

// The news leans neither way: each story has one that undoes it.
claim every news: News {
  news.shift != 0 and any other: News { other.season == news.season and other.shift == -news.shift }
}

pub data Opinion { spring: Digit, autumn: Digit, winter: Digit }

pub fn Opinion.worth(self, season: Season) -> Digit {
  match season {
    :spring => @spring
    :autumn => @autumn
    :winter => @winter
  }
}

pub fn Opinion.after_news(self, news: News) -> Opinion {
  claim result.worth(news.season) == (@worth(news.season) + news.shift).clamp(1, 9)
  claim every season: Season {
    season == news.season or result.worth(season) == @worth(season)
  }

  worth = (@worth(news.season) + news.shift).clamp(1, 9)
  match news.season {
    :spring => Opinion { ..self, spring: worth }
    :autumn => Opinion { ..self, autumn: worth }
    :winter => Opinion { ..self, winter: worth }
  }
}

// A witness moves one coin toward the average of the prices that they saw paid.
pub fn Opinion.after_deal(self, seen: [Signal]) -> Opinion {
  claim every season: Season { (result.worth(season) - @worth(season)).abs() <= 1 }
  claim every season: Season {
    result.worth(season) == @worth(season)
      or any signal in seen { signal.price_of(season) is not none }
  }

  // Nobody comes away thinking a season dearer, or cheaper, than every price that they saw for it.
  claim every season: Season {
    result.worth(season) <= @worth(season) or any signal in seen {
      signal.price_of(season) is some(price) and price >= result.worth(season)
    }
  }

  claim every season: Season {
    result.worth(season) >= @worth(season) or any signal in seen {
      signal.price_of(season) is some(price) and price <= result.worth(season)
    }
  }

  Opinion {
    spring: @drawn_toward(seen, :spring),
    autumn: @drawn_toward(seen, :autumn),
    winter: @drawn_toward(seen, :winter),
  }
}

fn Opinion.drawn_toward(self, seen: [Signal], season: Season) -> Digit {
  worth = @worth(season)
  pull = seen.sum(signal => (signal.price_of(season) else worth) - worth)
  (worth + pull.clamp(-1, 1)).clamp(1, 9)
}
