// What the user says that a replica should show.

internal data Rule<View> { name: Text, accepts: fn(View) -> Bool }

// Why a view is rejected.
internal type Reason<View> = breaks(Text)

internal data Expectations<Edit, View> { rules: List<Rule<View>> = [] }

internal fn Expectations.is_empty(self) -> Bool { @rules.is_empty() }
