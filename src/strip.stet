// A strip as it's saved.
import ../share/heading { Heading }

pub data Strip { host_id: Text, heading: Heading }
