Saves 374.0 km: sawlogs from Alder Creek to North Sawmill, then pulpwood from Birch Hill to East Pulp, then veneer from Cedar Flat to South Veneer
Saves 318.0 km: pulpwood from Birch Hill to East Pulp, then pulpwood from Birch Hill to East Pulp, then veneer from Cedar Flat to South Veneer
Saves 280.0 km: sawlogs from Alder Creek to North Sawmill, then pulpwood from Birch Hill to East Pulp, then pulpwood from Birch Hill to East Pulp
Saves 212.0 km: pulpwood from Birch Hill to East Pulp, then veneer from Cedar Flat to South Veneer, then veneer from Cedar Flat to South Veneer
Saves 206.0 km: pulpwood from Birch Hill to East Pulp, then veneer from Cedar Flat to South Veneer
Saves 176.0 km: sawlogs from Alder Creek to North Sawmill, then sawlogs from Alder Creek to North Sawmill, then pulpwood from Birch Hill to East Pulp
Saves 168.0 km: sawlogs from Alder Creek to North Sawmill, then pulpwood from Birch Hill to East Pulp
Saves 112.0 km: pulpwood from Birch Hill to East Pulp, then pulpwood from Birch Hill to East Pulp
Saves 90.0 km: sawlogs from Alder Creek to North Sawmill, then sawlogs from Alder Creek to North Sawmill, then veneer from Cedar Flat to South Veneer
Saves 88.0 km: sawlogs from Alder Creek to North Sawmill, then veneer from Cedar Flat to South Veneer, then veneer from Cedar Flat to South Veneer
Saves 82.0 km: sawlogs from Alder Creek to North Sawmill, then veneer from Cedar Flat to South Veneer
Saves 16.0 km: sawlogs from Alder Creek to North Sawmill, then sawlogs from Alder Creek to North Sawmill, then sawlogs from Alder Creek to North Sawmill
Saves 8.0 km: sawlogs from Alder Creek to North Sawmill, then sawlogs from Alder Creek to North Sawmill
Saves 6.0 km: veneer from Cedar Flat to South Veneer, then veneer from Cedar Flat to South Veneer
