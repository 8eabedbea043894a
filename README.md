# Shared Contouring Service

An HTTP service that contours mapping teams' orientation data by Kamb's method.
