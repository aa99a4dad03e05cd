# Lunch Box Tradeoff Survey

An HTTP service that learns what each loyalty member values in a boxed lunch. SPEC.md describes it.
