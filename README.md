# Snow Behind the Plow

A library for a dispatcher's console in C. It follows snow, packed ice and salt on each lane through a storm.
