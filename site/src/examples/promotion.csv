trips,group,period
402,control,before
388,control,before
415,control,after
421,control,after
377,promo,before
391,promo,before
468,promo,after
455,promo,after
