# fieldpatterns
Chooses the best display pattern for the fields that you want and have. SPEC.md describes it.
