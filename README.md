# Empty House Airing Service

An HTTP service that tells monitors in vacant houses when to ventilate or guard against frost, and
sends caretakers where the automatic measures aren't working.
