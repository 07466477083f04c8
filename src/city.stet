// The city as it stands today.
import ./layout { Layout }

pub data City { layout: Layout = layout.first() }
