// What each feature looks like, in a picture and in words.
import ../rules/moon { Feature }

pub table feature_hint(feature: Feature) -> Str {
  :notch     => "One deep bite"
  :waist     => "Pinched in two"
  :companion => "A second body"
}

table silhouette(feature: Feature) -> Literal {
  :notch     => "M7 17C6 9 12 3 19 3C22 3 19 14 25 14S28 4 32 5C39 6 43 13 40 21S29 30 21 29 8 25 7 17Z"
  :waist     => "M3 17C2 8 9 3 15 4S22 12 26 12 30 6 37 7 47 15 44 22 34 27 31 24 24 18 21 23 4 31 3 17Z"
  :companion => "M3 18C2 9 9 4 17 5S31 11 30 20 20 30 14 29 4 24 3 18ZM35 9C35 3 45 2 45 8S35 15 35 9Z"
}

pub view FeatureIcon(feature: Feature) {
  <svg viewBox="0 0 48 32" width="42" height="28" fill="currentColor" aria-hidden="true">
    <path d={silhouette(feature)}/>
  </svg>
}
